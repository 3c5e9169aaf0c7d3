import random
import ./testing/audits { audit_of, set_of }
import ./testing/printed { prose }
import ./testing/small_audits {
  SmallAudit, defect_count, page_count, random_small_audit, report_on,
}
import ./testing/worlds { random_world, site_report_on }

test "a defect that one auditor reports twice, or on two pages, has one finder" {
  audit = audit_of(["ann /a /b", "bob /a /b"], ["ann /a d1", "ann /a d1", "ann /b d1"])
  expect Sample(audit, set_of("ann bob")).finders == Map.of_pairs([("d1", set_of("ann"))])
}

test "a page that one auditor skipped adds neither defects nor finders" {
  audit = audit_of(["ann /a /b", "bob /a"], ["bob /a d1", "ann /b d1", "ann /b d2"])
  sample = Sample(audit, set_of("ann bob"))
  expect sample.pages == set_of("/a")
  expect sample.finders == Map.of_pairs([("d1", set_of("bob"))])
}

test "an auditor who isn't compared neither narrows the pages nor counts as a finder" {
  audit = audit_of(["ann /a /b", "bob /a /b", "cy /a"], ["ann /a d1", "cy /a d1", "cy /a d2"])
  sample = Sample(audit, set_of("ann bob"))
  expect sample.pages == set_of("/a /b")
  expect sample.finders == Map.of_pairs([("d1", set_of("ann"))])
}

// The report from the overlap on, without the two paragraphs that are about the other pages.
fn about_shared_pages(report: Str) -> List<Text> {
  blocks = (report.cut_text("Overlap on the shared pages").1 else "").split_text("\n\n")
  blocks
    .filter(
      block => not block.starts_with("  With the ") and not block.starts_with("  That's only ")
    )
    .map(block => "{block}")
}

fn check_left_out_page(seed: u32) {
  var rng = random.new(seed)
  small = random_small_audit(edit rng)

  // Only auditor 0 checked this page. They come first, so that they'd win any tie that goes by
  // order.
  extra =
    List.filled_by(20, _ => (rng.below(small.auditor_count), page_count, rng.below(defect_count)))
  noisy = SmallAudit {
    ..small,
    checked: small.checked + [(0, page_count)],
    findings: extra + small.findings,
  }

  expect about_shared_pages(report_on(noisy)) == about_shared_pages(report_on(small))
}

test "findings on a page that's left out change nothing about the shared pages" (seed: u32) {
  check_left_out_page(seed)
}

test "a page that's left out doesn't change advice to stop reviewing the shared pages" {
  check_left_out_page(each(1225829570, 3411556717))  // Few seeds give that advice.
}

test "repeating a finding changes nothing in the report" (seed: u32) {
  var rng = random.new(seed)
  small = random_small_audit(edit rng)
  repeats = small.findings.filter(_ => rng.chance(0.5))
  expect report_on(SmallAudit { ..small, findings: small.findings + repeats }) == report_on(small)
}

test "a repeat moves no figure, whatever id, page and category it's reported under" (seed: u32) {
  var rng = random.new(seed)
  small = random_small_audit(edit rng)

  // Each repeat has a new id, and so any category, and is declared a duplicate of the first report.
  var repeated = copy small
  for at, (auditor, page, id) in small.findings {
    if not small.is_shared(page) { continue }
    new_id = defect_count + at
    repeated.findings.push((auditor, rng.below(page_count), new_id))
    repeated.duplicates.push((new_id, id))
  }

  expect about_shared_pages(report_on(repeated)) == about_shared_pages(report_on(small))
}

test "a repeat on the same page changes nothing in the report on the whole site" (seed: u32) {
  var rng = random.new(seed)
  world = random_world(edit rng)
  var repeated = copy world
  repeated.audit.findings += world.audit.findings.filter(_ => rng.chance(0.5))
  expect prose(site_report_on(repeated)) == prose(site_report_on(world))
}
