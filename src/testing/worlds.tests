// Random audits in which the auditors split the pages, with the options to run them on.
import random
import ../advice { Threshold }
import ../audit { Audit, Duplicate, Finding }
import ../site_report

pub data World { audit: Audit, compared: List<Text>, worth: Threshold }

pub const kinds: List<Text> = ["forms", "keys", "video"]

pub fn random_world(edit rng: random.Rng) -> World {
  var auditors = List.filled_by(2 + rng.below(4), number => "a{number}")
  pages = List.filled_by(1 + rng.below(6), number => "/{number}")

  // A tidy audit has a chance of advice to stop.
  is_tidy = rng.chance(0.4)
  (coverage, skill) = if is_tidy { (0.85, 0.6 + 0.3 * rng.float()) } else { (0.6, rng.float()) }
  var audit = Audit { checked: Map(), findings: [] }
  for auditor in auditors {
    var own = pages.filter(_ => rng.chance(coverage)) + [pages[rng.below(pages.size)]]
    rng.shuffle(edit own)
    audit.checked[auditor] = Set.of(own)
  }

  for page in pages {
    for number in 0..if is_tidy { 12 } else { rng.below(10) } {
      defect = if rng.chance(0.15) { "anywhere{number}" } else { "{page}-{number}" }
      for auditor in auditors {
        chance = if audit.checked[auditor].has(page) { skill } else if is_tidy { 0.0 } else { 0.05 }
        while rng.chance(chance) {
          category = kinds[if rng.chance(0.1) { rng.below(3) } else { number / 4 }]
          audit.findings.push(Finding { auditor, page, defect, category })
          if rng.chance(0.8) { break }
        }
      }
    }
  }

  rng.shuffle(edit audit.findings)
  ids = audit.findings.map(finding => finding.defect)
  for _ in 0..min(rng.below(4), ids.size) {
    (defect, same_as) = (ids[rng.below(ids.size)], ids[rng.below(ids.size)])
    audit.duplicates.push(Duplicate { defect, same_as })
  }

  rng.shuffle(edit auditors)
  if auditors.size > 2 and not is_tidy and rng.chance(0.4) { _ = auditors.pop() }
  World { audit, compared: auditors, worth: 1 + rng.below(6) }
}

pub fn site_report_on(world: World) -> Text {
  site_report.write(world.audit, Set.of(world.compared), world.worth)
}
