// Checks the whole path from CSV text to the printed report.
import random
import ./helpers { names }
import ./input

// A small audit, in numbers. Defect d is in category d % 3.
data World {
  auditor_count: Int,
  compared_count: Int,              // The first this many auditors are compared.
  checked: List<(Int, Int)>,        // Auditor and page.
  findings: List<(Int, Int, Int)>,  // Auditor, page and defect.
  duplicates: List<(Int, Int)>,
}

const page_count = 4
const defect_count = 24

fn random_world(edit rng: random.Rng) -> World {
  auditor_count = 2 + rng.below(3)
  compared_count = 2 + rng.below(auditor_count - 1)
  var world = World { auditor_count, compared_count, checked: [], findings: [], duplicates: [] }
  for auditor in 0..auditor_count {
    skipped = rng.below(2 * page_count)
    for page in 0..page_count {
      if page != skipped { world.checked.push((auditor, page)) }
    }
  }

  for _ in 0..=rng.below(60) {
    world.findings.push((rng.below(auditor_count), rng.below(page_count), rng.below(defect_count)))
  }

  ids = world.findings.map(finding => finding.2)
  for _ in 0..rng.below(6) {
    world.duplicates.push((ids[rng.below(ids.size)], ids[rng.below(ids.size)]))
  }

  world
}

fn report_on(world: World) -> Text {
  checked = world.checked.map(((auditor, page)) => "{auditor},{page}\n")
  findings = world.findings.map(((auditor, page, id)) => "{auditor},{page},{id},kind{id % 3}\n")
  pairs = world.duplicates.map(((id, same_as)) => "{id},{same_as}\n")
  audit = input.read_audit(
    "auditor,page\n" + checked.join(""),
    "auditor,page,defect,category\n" + findings.join(""),
    "defect,same_as\n" + pairs.join(""),
  )

  write(audit, Set.of(List.filled_by(world.compared_count, auditor => "{auditor}")), 1)
}

// A slow model of the spec, which shares no code with the program. Returns (found, total).
fn model(world: World) -> (Int, Int)? {
  var group = List.filled_by(defect_count, id => id)
  for (id, same_as) in world.duplicates {
    (from, to) = (group[id], group[same_as])
    group = group.map(label => if label == from { to } else { label })
  }

  compared = List.filled_by(world.compared_count, auditor => auditor)
  usable = world.findings.filter(((_, page, _)) => {
    compared.all(auditor => world.checked.has((auditor, page)))
  })

  var known = 0, histories = List<List<Int>>()
  for defect in 0..defect_count {
    reporters = usable.filter(finding => group[finding.2] == defect).map(finding => finding.0)
    if not reporters.is_empty() { known += 1 }
    histories.push(compared.filter(auditor => reporters.has(auditor)))
  }

  if histories.all(finders => finders.size < 2) { return none }

  lone = histories.filter(finders => finders.size == 1)
  pairs = lone.sum(first => lone.count(second => first[0] < second[0]))
  missed = F64(pairs) / F64(histories.count(finders => finders.size == 2) + 1)
  seen = histories.count(finders => finders.size > 0)
  (known, max(known, seen + (missed.round().to_int() else panic("it's finite"))))
}

// For each line of the report that starts with the label, its word at this position, as a number.
fn figures(report: Str, label: Str, position: Int) -> List<Int> {
  rows = report.lines().filter(line => line.starts_with("  {label}  "))
  rows.map(row => row.words().list()[position].to_int() else panic("expected a number"))
}

test "the printed figures match a slow model" {
  var rng = random.new(1), estimates = 0
  for _ in 0..800 {
    world = random_world(edit rng)
    report = report_on(world)
    (found, total) = model(world) else {
      expect report.contains("No total is offered") and report.count("total") == 1
      continue
    }

    estimates += 1
    kinds = ["kind0", "kind1", "kind2"]
    expect figures(report, "Distinct defects found", 3) == [found]
    expect figures(report, "Likely remaining", 2) == [total - found]
    expect figures(report, "Estimated total", 2) == [total]
    expect kinds.sum(kind => figures(report, kind, 1).sum()) == found
    expect kinds.sum(kind => figures(report, kind, 4).sum()) == total - found
  }

  expect 100 <= estimates <= 700  // Each outcome was tried at least 100 times.
}

test "repeating a finding changes nothing in the report" (seed: u32) {
  var rng = random.new(seed)
  world = random_world(edit rng)
  repeats = world.findings.filter(_ => rng.chance(0.5))
  expect report_on(World { ..world, findings: world.findings + repeats }) == report_on(world)
}

test "damaged findings are refused, or give a report that's safe for a terminal" {
  intact = "auditor,page,defect,category\nA,/,d1,x\nB,/,d1,\"y\"\nA,/,d2,\nB,/b,d3,z\n"
  for at in 0..intact.size {
    for byte in ",;\"\n\r \u{0}\u{1b}A".bytes {
      var damaged = copy intact.bytes
      damaged[at] = byte
      audit = input.read_audit("auditor,page\nA,/\nB,/\n", damaged.utf8_lossy()) catch _ {
        continue
      }

      expect write(audit, names("A B"), 1).bytes.all(shown => shown == '\n' or shown >= ' ')
    }
  }
}
