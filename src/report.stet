// The report: the findings, then every engine function, then the totals.
import unicode
import ./analysis { Analysis }
import ./findings { Category }
import ./inventory { Inventory }
import ./messages
import ./overloads { Resolution }

// `is_clean` means that there's no finding and no unreachable function.
pub data Report { text: Text, is_clean: Bool }

pub fn Report.of(found: Analysis, script_file: Str, engine_file: Str) -> Report {
  told = found.pairings.flat_map(paired => messages.of(found.api, paired))
  var text = ""
  for message in told {
    text.add("{script_file}:{message.line}: {message.category.label}: {message.subject}\n")
    text.add("  example: {message.example}\n")
    for detail in message.details { text.add("  {detail}\n") }
    text.add("\n")
  }

  listed = Inventory.of(found)
  notes = function_notes(found)
  for (title, ids) in [
    ("Bound", listed.bound),
    ("Hidden", listed.hidden),
    ("Unreachable", listed.unreachable),
  ] {
    rows = ids.map(id => {
      function = found.api.functions[id]
      var row: List<Text> = ["  {engine_file}:{function.line}", function.signature()]
      if not function.is_hidden { row.push(notes[id].text()) }
      row
    })

    text.add("{title} ({ids.size})\n{unicode.format_table(rows, [])}\n")
  }

  totals = Category.all.map(
    category => "{told.count(message => message.category == category)} {category.label}"
  )
  text.add("{totals.join(", ")}, {listed.unreachable.size} unreachable\n")
  Report { text, is_clean: told.is_empty() and listed.unreachable.is_empty() }
}

// How near a function came to being bound, from the farthest to the nearest.
table Reach | words: Str {
  unnamed   | "no declaration leads to it"
  unfit     | "can't take the arguments of "
  outranked | "another overload is cheaper for "
  tied      | "ambiguous for "
  picked    | "picked by a declaration that doesn't work: "
  bound     | ""
}

// The nearest that a function came, and the declarations that brought it that near.
data Note { reach: Reach = :unnamed, script_names: Set<Text> = Set() }

fn Note.text(self) -> Text { @reach.words + @script_names.keys().join(", ") }

fn function_notes(found: Analysis) -> List<Note> {
  var notes = List.filled(found.api.functions.size, Note {})
  for paired in found.pairings {
    name = messages.script_name(paired.binding)
    is_complete = paired.is_complete()
    for function in paired.binding.candidates {
      edit note = notes[function]
      for resolution in paired.calls {
        reach = reach_of(function, resolution, is_complete)
        if Int(reach) > Int(note.reach) { note = Note { reach } }
        if reach == note.reach { note.script_names.add(name) }
      }
    }
  }

  notes
}

fn reach_of(function: Size, resolution: Resolution, is_complete: Bool) -> Reach {
  match resolution.outcome {
    :works(winner) | :bad_result(winner) if winner == function => if is_complete {
      :bound
    } else {
      :picked
    }
    :tie(best) if best.any(offer => offer.function == function) => :tied
    else => if resolution.offers.any(offer => offer.function == function) {
      :outranked
    } else {
      :unfit
    }
  }
}
