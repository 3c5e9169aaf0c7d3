// Checks the line against the printed report, on random audits. main.tests has the owner's cases.
import random
import ./testing/printed { prose, stop, thin }
import ./testing/worlds { random_world }

// The word after this label, if the report has it.
fn figure(text: Str, label: Str) -> Int? {
  rest = try text.cut_text("{label} ").1
  rest.cut(' ').0.trim_suffix(".").to_int() else panic("expected a number")
}

// The line, as someone would copy it out of the report by hand.
fn copied_from(printed: Str) -> Text {
  text = prose(printed)
  found = figure(text, "Defects on all pages") else panic("every report has it")
  var sentences: List<Text> = ["Defects found: {found}."]
  if figure(text, "Likely remaining") is some(remaining) {
    total = figure(text, "on pages left out, the total is")
      else figure(text, "Estimated total")
      else panic("a remainder comes with a total")
    expect total == found + remaining and total >= found
    sentences.push("Likely remaining: {remaining}. Estimated total: {total}.")
    if figure(text, "Pages they all checked") is some(shared) {
      pages = figure(text, "Pages they all checked {shared} of") else panic("it says of how many")
      left_out = (pages - shared).with_noun("page")
      if shared < pages {
        sentences.push("What remains on the {left_out} left out isn't estimated.")
      }
    }
  }

  for (phrase, sentence) in [
    ("No total is offered", "No total is offered."),
    ("only a minimum", "The total is only a minimum."),
    (thin, thin),
    ("Another review is worthwhile", "Another review is worthwhile."),
    ("Another review may be worthwhile", "Another review may be worthwhile."),
    (stop, stop),
  ] {
    if text.contains(phrase) { sentences.push(sentence) }
  }

  // Whatever qualifies advice to stop comes between it and the yields.
  limit = (text.cut_text(stop).1 else "").cut_text("One more auditor").0.trim()
  if not limit.is_empty() { sentences.push(limit) }
  if text.contains("Check the input") { sentences.push("Check the input: see the full report.") }
  sentences.join(" ") + "\n"
}

test "the line never disagrees with the full report" {
  is_site = each(false, true)
  var rng = random.new(3), lines = List<Text>()
  for _ in 0..600 {
    world = random_world(edit rng)
    (audit, compared, worth) = (world.audit, Set.of(world.compared), world.worth)
    (answer, printed) = if is_site {
      (of_site(audit, compared, worth), site_report.write(audit, compared, worth))
    } else {
      (of_shared_pages(audit, compared, worth), report.write(audit, compared, worth))
    }

    expect answer.line() == copied_from(printed)
    lines.push(answer.line())
  }

  // Each sentence was tried both present and absent.
  for phrase in ["No total", "minimum", "thin", "is worthwhile", "may be", "is not", "Check the"] {
    expect 5 <= lines.count(line => line.contains(phrase)) <= lines.size - 5
  }

  expect lines.any(line => line.contains("left out")) == not is_site
  expect lines.any(line => line.contains("is not") and not line.contains("left out"))
}
