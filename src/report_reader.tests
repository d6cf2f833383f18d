// Reads a printed report back, in the model's terms.
import ./model { Entry, Standing, Usage, usages }
import ./worlds { World }

pub fn paragraphs(report: Str) -> List<Text> {
  report.split_text("\n\n").filter(text => text.starts_with("script:")).map(text => copy text)
}

pub fn is_about_call(paragraph: Str) -> Bool { not paragraph.contains(" extends ") }

// A call's finding as it's printed.
pub data Finding {
  usage: Usage,
  category: Text,
  counts: List<Int>,
  example: Text,
  details: List<Text>,
}

// Reads the paragraphs with a heading such as "script:2: lossy: Mesh.doIt with 1 or 2 arguments".
pub fn read_findings(world: World, report: Str) -> List<Finding> {
  known = usages(world)
  paragraphs(report).filter(paragraph => is_about_call(paragraph)).map(paragraph => {
    lines = paragraph.lines().map(line => copy line.trim())
    [_, line, category, rest] = lines[0].split(':').list() else panic("a heading has four parts")
    (subject, counts) = rest.trim().cut_text(" with ")
    usage = known.first_where(usage => usage.line == line.to_int() and usage.subject() == subject)
      else panic("nothing is to be checked as {lines[0]}")
    Finding {
      usage,
      category: category.trim(),
      counts: counts.map(words => words.words().filter_map(word => word.to_int()))
        else usage.counts(world),
      example: lines[1].strip_prefix("example: ") else panic("the example comes first"),
      details: lines[2..],
    }
  })
}

// The values that an example passes. It has to be a call of the right name, in the right form.
pub fn read_example(usage: Usage, example: Str) -> List<Text>? {
  name = usage.declared.script_name()
  callee: Text = match usage.declared.kind {
    :free => name
    :constructor => "new {usage.receiver}"
    :static_method => "{usage.receiver}.{name}"
    :method => "{usage.receiver.lower_ascii()}.{name}"
  }

  rest = try example.strip_prefix(callee)
  values = match usage.use {
    :call => try (try rest.strip_prefix("(")).strip_suffix(")")
    :get => rest
    :set => try rest.strip_prefix(" = ")
  }

  values.words().map(value => copy value.trim_suffix(","))
}

pub fn read_entries(report: Str) -> List<Entry> {
  var found = List<Entry>(), title = ""
  for line in report.lines() {
    first = line.words().first() else continue
    if first is "Bound" | "Hidden" | "Unreachable" { title = first }
    if not first.starts_with("engine:") { continue }
    cells = line.split_text("  ").map(cell => copy cell.trim()).filter(cell => not cell.is_empty())
    var entry = Entry { place: first, title, signature: cells[1] }
    if cells.get(2) is some(note) {
      entry.words = note
      if note is not "no declaration leads to it" | "calls go to its non-const twin" {
        entry.words =
          Standing.all.last_where(standing => note.starts_with(standing.words))?.words else ""
        entry.subjects = Set.of(note[entry.words.size..].split_text(", ").map(name => copy name))
      }
    }

    found.push(entry)
  }

  found
}
