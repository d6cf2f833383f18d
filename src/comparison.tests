// Compares the printed report with the slow model, on small random worlds.
import random
import ./model { Usage, counts_of, groups, usages }
import ./report_reader { is_about_call, paragraphs, read_entries, read_example, read_findings }
import ./worlds { World }

fn label(usage: Usage, category: Str, count: Int) -> Text {
  "{usage.line}: {category}: {usage.subject()} with {count}"
}

test "each problem of each call is reported once, and nothing else is" (seed: u64) {
  var rng = random.new(seed)
  world = World.random(edit rng)
  findings = read_findings(world, world.report().text)
  reported = findings.flat_map(finding => {
    finding.counts.map(count => label(finding.usage, finding.category, count))
  })

  expected = usages(world).flat_map(usage => groups(world, usage).flat_map(group => {
    counts_of(group).map(count => label(usage, group[0].category, count))
  }))

  expect reported.sorted() == expected.sorted()
  expect findings.map(finding => finding.usage.line).is_sorted()
}

test "each `extends` that the engine lacks is reported once, first on its class's line" (
  seed: u64,
) {
  var rng = random.new(seed)
  world = World.random(edit rng)
  printed = paragraphs(world.report().text)
  expect printed.filter(paragraph => not is_about_call(paragraph)) == model.missing_bases(world)
  places = printed.map(paragraph => {
    line = paragraph.split(':').get(1)?.to_int() else panic("a heading has a line")
    (line, is_about_call(paragraph))
  })

  expect places.is_sorted()
}

test "a finding shows its first longest call, its members, and all its calls' losses" (seed: u64) {
  var rng = random.new(seed)
  world = World.random(edit rng)
  findings = read_findings(world, world.report().text)
  for usage in usages(world) {
    printed = findings.filter(finding => finding.usage == usage)
    for at, group in groups(world, usage) {
      finding = printed[at]
      shown = group.first_where(problem => problem.arguments.size == counts_of(group).max())
        else panic("a group has a call")
      expect read_example(usage, finding.example)
        == List.filled_by(shown.arguments.size, place => model.telling_value(usage, shown, place))
      details: List<Text> = if shown.category == "lossy" {
        [shown.details[0]] + model.loss_lines(world, usage, group)
      } else {
        shown.details
      }

      expect finding.details == model.member_lines(world, usage, group) + details
    }
  }
}

test "calls share a finding just when they have the same problem, in the order of the first" (
  seed: u64,
) {
  var rng = random.new(seed)
  world = World.random(edit rng)
  findings = read_findings(world, world.report().text)
  for usage in usages(world) {
    printed = findings.filter(finding => finding.usage == usage)
    expect printed.map(finding => (copy finding.category, copy finding.counts))
      == groups(world, usage).map(group => (copy group[0].category, counts_of(group)))
  }
}

test "each function is listed once, under the title and with the reason that the model gives" (
  seed: u64,
) {
  var rng = random.new(seed)
  world = World.random(edit rng)
  listed = read_entries(world.report().text)
  expect listed.sorted_by(entry => entry.place[..])
    == model.entries(world).sorted_by(entry => entry.place[..])
}

test "the totals and the verdict agree with what's printed above them" (seed: u64) {
  var rng = random.new(seed)
  world = World.random(edit rng)
  report = world.report()
  categories = read_findings(world, report.text).map(finding => copy finding.category)
    + model.missing_bases(world).map(_ => copy "missing")
  listed = read_entries(report.text)
  for title in ["Bound", "Hidden", "Unreachable"] {
    expect report.text.lines().has("{title} ({listed.count(entry => entry.title == title)})")
  }

  totals = ["missing", "ambiguous", "wrong overload", "lossy"].map(category => {
    "{categories.count(other => other == category)} {category}"
  })

  unreachable = listed.count(entry => entry.title == "Unreachable")
  expect report.text.ends_with("\n{totals.join(", ")}, {unreachable} unreachable\n")
  expect report.is_clean == (categories.is_empty() and unreachable == 0)
}
