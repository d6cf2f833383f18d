// The report: the findings, then every engine function, then the totals.
import unicode
import ./analysis { Analysis }
import ./findings { Category }
import ./inventory { Inventory }
import ./messages { Message }
import ./overloads { Resolution }
import ./pairing { Pairing }
import ./script { Extension }

// `is_clean` means that there's no finding and no unreachable function.
pub data Report { text: Text, is_clean: Bool }

pub fn Report.of(found: Analysis, script_file: Str, engine_file: Str) -> Report {
  claim result.is_clean == is_all_well(found)

  // Each kind of problem that a declaration has is printed, at the declaration's line.
  claim every paired in found.pairings {
    every category: Category {
      if findings.has_problem(found.api, paired, category) {
        shows(result.text, script_file, paired.binding.declaration.line, category)
      }
    }
  }

  // So is each message, in full.
  claim every paired in found.pairings {
    every message in messages.of(found.api, paired) {
      result.text.contains(paragraph(message, script_file))
    }
  }

  // Each `extends` that the engine lacks is printed as missing, at its class's line.
  claim every extension in found.missing_bases {
    shows(result.text, script_file, extension.line, :missing)
  }

  claim result.text.contains(lists_text(found, Inventory.of(found), engine_file))

  told = all_messages(found)
  listed = Inventory.of(found)
  text = findings_text(told, script_file)
    + lists_text(found, listed, engine_file)
    + totals_text(told, listed)
  Report { text, is_clean: told.is_empty() and listed.unreachable.is_empty() }
}

// In the order of their lines. On one line, a class's comes before its members'.
fn all_messages(found: Analysis) -> List<Message> {
  claim every message in result {
    (any extension in found.missing_bases { tells_of(message, extension) })
      or any paired in found.pairings { is_deserved(found, paired, message) }
  }

  claim every extension in found.missing_bases {
    any message in result { tells_of(message, extension) }
  }

  claim every paired in found.pairings {
    every category: Category {
      if findings.has_problem(found.api, paired, category) {
        any message in result {
          message.category == category and messages.is_about(message, paired.binding)
        }
      }
    }
  }

  claim every paired in found.pairings {
    every message in messages.of(found.api, paired) { result.has(message) }
  }

  var told = found.missing_bases.map(extension => messages.of_missing_base(found.api, extension))
  for paired in found.pairings { told.append(messages.of(found.api, paired)) }
  told.sort_by(message => message.line)
  told
}

fn findings_text(told: [Message], script_file: Str) -> Text {
  claim every message in told { shows(result, script_file, message.line, message.category) }
  claim every message in told { result.contains(paragraph(message, script_file)) }

  var text = ""
  for message in told { text.add(paragraph(message, script_file)) }
  text
}

fn paragraph(message: Message, script_file: Str) -> Text {
  claim result.starts_with("{script_file}:{message.line}: {message.category.label}: ")

  "{script_file}:{message.line}: {message.category.label}: {message.subject}\n"
    + "  example: {message.example}\n"
    + message.details.map(detail => "  {detail}\n").join("")
    + "\n"
}

fn lists_text(found: Analysis, listed: Inventory, engine_file: Str) -> Text {
  spec reasons = function_notes(found)
  spec bound = table_of(listed.bound, found, reasons, engine_file)
  spec hidden = table_of(listed.hidden, found, reasons, engine_file)
  spec unreachable = table_of(listed.unreachable, found, reasons, engine_file)
  claim result
    == "Bound ({listed.bound.size})\n{bound}\n"
      + "Hidden ({listed.hidden.size})\n{hidden}\n"
      + "Unreachable ({listed.unreachable.size})\n{unreachable}\n"

  notes = function_notes(found)
  var text = ""
  for (title, ids) in [
    ("Bound", listed.bound),
    ("Hidden", listed.hidden),
    ("Unreachable", listed.unreachable),
  ] {
    text.add("{title} ({ids.size})\n{table_of(ids, found, notes, engine_file)}\n")
  }

  text
}

fn table_of(ids: [Size], found: Analysis, notes: [Note], engine_file: Str) -> Text {
  // The table has just one row for each of these functions, with its place and its signature.
  claim any unicode.format_table(rows, _) returned laid_out {
    laid_out == result and rows.size == ids.size and every at, row in rows {
      found.api.functions.get(ids[at]) is some(function)
        and row.size >= 2
        and row[0] == "  {engine_file}:{function.line}"
        and row[1] == function.signature()
    }
  }

  rows = ids.map(id => {
    function = found.api.functions[id]
    var row: List<Text> = ["  {engine_file}:{function.line}", function.signature()]
    if not function.is_hidden { row.push(notes[id].text()) }
    row
  })

  unicode.format_table(rows, [])
}

fn totals_text(told: [Message], listed: Inventory) -> Text {
  totals = Category.all.map(
    category => "{told.count(message => message.category == category)} {category.label}"
  )
  "{totals.join(", ")}, {listed.unreachable.size} unreachable\n"
}

// No call has a problem, no `extends` is missing, and each function is hidden or bound.
pub spec fn is_all_well(found: Analysis) -> Bool {
  (every paired in found.pairings {
    every category: Category { not findings.has_problem(found.api, paired, category) }
  })
    and found.missing_bases.is_empty()
    and every id, function in found.api.functions {
      function.is_hidden or inventory.is_bound(id, found.pairings)
    }
}

spec fn is_deserved(found: Analysis, paired: Pairing, message: Message) -> Bool {
  messages.is_about(message, paired.binding)
    and findings.has_problem(found.api, paired, message.category)
}

spec fn tells_of(message: Message, extension: Extension) -> Bool {
  message.category == :missing and message.line == extension.line
}

spec fn shows(text: [u8], script_file: Str, line: Int, category: Category) -> Bool {
  text.contains("{script_file}:{line}: {category.label}: ")
}

// How near a function came to being bound, from the farthest to the nearest.
table Reach | words: Str {
  ignored   | "calls go to its non-const twin"
  unnamed   | "no declaration leads to it"
  unfit     | "can't take the arguments of "
  outranked | "another overload is cheaper for "
  tied      | "ambiguous for "
  picked    | "picked by a declaration that doesn't work: "
  bound     | ""
}

// The nearest that a function came, and the declarations that brought it that near.
data Note { reach: Reach, script_names: Set<Text> = Set() }

fn Note.text(self) -> Text { @reach.words + @script_names.keys().join(", ") }

fn function_notes(found: Analysis) -> List<Note> {
  var notes = found.api.functions.map(function => {
    Note { reach: if function.twin_role == :ignored { :ignored } else { :unnamed } }
  })

  for paired in found.pairings {
    name = messages.script_name(paired.binding)
    is_complete = paired.is_complete()
    for function in paired.binding.candidates {
      edit note = notes[function]
      for resolution in paired.calls {
        reach = reach_of(function, resolution, is_complete)
        if Int(reach) > Int(note.reach) { note = Note { reach } }
        if reach == note.reach { note.script_names.add(name) }
      }
    }
  }

  notes
}

fn reach_of(function: Size, resolution: Resolution, is_complete: Bool) -> Reach {
  match resolution.outcome {
    :works(winner) | :bad_result(winner) if winner == function => if is_complete {
      :bound
    } else {
      :picked
    }
    :tie(best) if best.any(offer => offer.function == function) => :tied
    else => if resolution.offers.any(offer => offer.function == function) {
      :outranked
    } else {
      :unfit
    }
  }
}
