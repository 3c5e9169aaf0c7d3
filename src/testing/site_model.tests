// A slow model of the report on the whole site. It takes each group's own figures from `Analysis`,
// which report_model.tests is the model of.
import ../advice { Threshold, Yield }
import ../analysis { Analysis }
import ../audit { Audit, Finding }
import ./worlds { World, kinds }

pub data ModelGroup {
  auditors: List<Text>,
  pages: List<Text>,
  defects: List<ModelDefect>,
  figures: ModelFigures?,
}

pub data ModelDefect { category: Text, has_overlap: Bool }

pub data ModelFigures {
  remaining: Int,
  low: Int,
  high: Int,
  is_minimum: Bool,
  is_thin: Bool,
  says_stop: Bool,
  tenths: Int,
  top_tenths: Int,
  shares: Map<Text, Int>,
}

// Every choice of these auditors, with the larger ones first, and ties by their sorted names.
fn teams(auditors: [Text]) -> List<List<Text>> {
  var all: List<List<Text>> = [[]]
  for auditor in auditors.reversed() { all = all.map(team => [copy auditor] + team) + all }
  all.sorted_by(team => (-team.size, team.sorted()))
}

pub fn model_of(world: World) -> List<ModelGroup> {
  audit = world.audit
  var labels = Map.of(audit.findings, finding => (finding.defect, finding.defect))
  for pair in audit.duplicates {
    (from, to) = (copy labels[pair.defect], copy labels[pair.same_as])
    labels = Map.of(labels.keys(), id => (id, if labels[id] == from { to } else { labels[id] }))
  }

  var groups = List<ModelGroup>(), left = copy audit.findings
  for auditors in teams(world.compared) {
    pages = audit.pages().keys().filter(page => {
      world.compared.filter(auditor => audit.checked[auditor].has(page)) == auditors
    })

    if pages.is_empty() { continue }
    here = left.filter(finding => pages.has(finding.page))
    ids = Set.of(here.map(finding => labels[finding.defect]))
    left.retain(finding => not ids.has(labels[finding.defect]))
    defects =
      ids.map(id => defect_of(here.filter(finding => labels[finding.defect] == id), auditors))
    figures = figures_of(Audit { ..audit, findings: here }, auditors, world.worth)
    groups.push(ModelGroup { auditors, pages, defects, figures })
  }

  groups
}

fn defect_of(reports: [Finding], auditors: [Text]) -> ModelDefect {
  first_reports = reports.group_by(finding => finding.auditor).map((_, own) => own[0])
  ModelDefect {
    category: kinds.min_by(kind => -first_reports.count(finding => finding.category == kind))
      else panic("there are kinds"),
    has_overlap: first_reports.count(finding => auditors.has(finding.auditor)) >= 2,
  }
}

fn figures_of(audit: Audit, auditors: [Text], worth: Threshold) -> ModelFigures? {
  if auditors.size < 2 { return none }
  analyzed = Analysis(audit, Set.of(auditors), worth)
  Analysis { overlap, outcome, .. } = analyzed
  :estimated(own) = outcome else return none
  ModelFigures {
    remaining: own.estimate.remaining,
    low: own.range.low,
    high: own.range.high,
    is_minimum: own.estimate.found_by_others > 0 and own.estimate.remaining == 0,
    is_thin: overlap.recaptures < 7,
    says_stop: own.verdict is :not_worthwhile,
    tenths: Yield(overlap, own.estimate.remaining).tenths,
    top_tenths: Yield(overlap, own.range.high).tenths,
    shares: Map.of(own.categories, category => (category.name, category.remaining)),
  }
}

fn ModelGroup.full(self) -> ModelFigures? {
  if @figures is some(figures) and not figures.is_minimum { figures } else { none }
}

pub fn ModelGroup.row(self) -> Text {
  remainder: Text = match @figures {
    none => if @auditors.size < 2 { "- (needs two auditors)" } else { "- (no overlap)" }
    some(own) if not own.is_minimum => "{own.remaining} (about {own.low} to {own.high})"
    some(own) => "{own.remaining} or more"
  }

  names: Text = if @auditors.is_empty() { "(nobody)" } else { @auditors.join(", ") }
  "{names} {@pages.size} {@defects.size} {remainder}"
}

fn root_up(square: Int) -> Int {
  var root = 0
  while root * root < square { root += 1 }
  root
}

pub fn estimate_words(groups: [ModelGroup]) -> List<Text> {
  estimates = groups.filter_map(group => group.figures)
  if estimates.is_empty() {
    return ["No total is offered, because no group of pages has any overlap."]
  }

  defects = groups.flat_map(group => group.defects)
  remaining = estimates.sum(own => own.remaining)
  low = remaining - root_up(estimates.sum(own => (own.remaining - own.low).pow(2)))
  high = remaining + root_up(estimates.sum(own => (own.remaining - own.high).pow(2)))
  is_minimum = groups.any(group => group.full() is none)
  var words: List<Text> = [
    "Distinct defects found {defects.size} Likely remaining {remaining}",
    if is_minimum { "or more" } else { "(95% range: about {low} to {high})" },
    "Estimated total {defects.size + remaining}",
    "These figures run low if some defects are much harder to find than others.",
  ]

  if estimates.any(own => own.is_thin) {
    words.push("The overlap is thin, so these figures are rough and probably too low.")
  }

  if is_minimum {
    words.push("Not every page has a full estimate, so the total is only a minimum.")
  }

  words.push("Likely remainder by category Category Found Remaining")
  var has_zero = false
  for kind in kinds {
    found = defects.filter(defect => defect.category == kind)
    if found.is_empty() { continue }
    share = estimates.sum(own => own.shares.get(kind) else 0)
    words.push("{kind} {found.size} {share}")
    if not found.any(defect => defect.has_overlap) { words.push("(a guess: no overlap)") }
    if share == 0 { has_zero = true }
  }

  if has_zero {
    words.push("Shares are rounded, so a 0 doesn't mean that a category is clear.")
  }

  words
}

fn decimal(tenths: Int) -> Text { (F64(tenths) / 10.0).to_fixed(1) }

pub fn advice_words(world: World, groups: [ModelGroup]) -> List<Text> {
  full = groups.filter_map(group => group.full())
  (likely, top) = (full.sum(own => own.tenths), full.sum(own => own.top_tenths))
  remaining = groups.sum(group => group.figures?.remaining else 0)
  total = remaining + groups.sum(group => group.defects.size)
  stops = groups.all(group => group.figures?.says_stop else false)
    and top < 10 * world.worth
    and (remaining < world.worth or 5 * remaining <= total)
  var words: List<Text> = [
    if likely >= 10 * world.worth {
      "is worthwhile."
    } else if stops {
      "is not worthwhile, unless it uses a different method."
    } else {
      "may be worthwhile."
    },
  ]

  if not full.is_empty() {
    words.push(
      "One more auditor like these should find about {decimal(likely)} new defects on the pages "
        + "with a full estimate, or {decimal(top)} at the top of their ranges. A review counts as "
        + "worthwhile if it finds at least {world.worth}."
    )
  }

  if stops { words } else { words + review_words(world, groups) }
}

fn review_words(world: World, groups: [ModelGroup]) -> List<Text> {
  // 60 is divisible by any number of pages that a random site can have.
  listed = groups.filter(group => group.full()?.tenths != 0).sorted_by(group => match group.full() {
    none => (0, group.auditors.size)
    some(own) => (1, -60 * own.tenths / group.pages.size)
  })

  var words = List<Text>(), given = List<(Text, Int)>()
  for group in listed {
    who: Text = world.compared
        .filter(auditor => not group.auditors.has(auditor))
        .min_by(auditor => {
          world.audit.checked[auditor].size
            + given.sum(((to, pages)) => if to == auditor { pages } else { 0 })
        })
      else "someone new"
    given.push((who, group.pages.size))
    expected =
      group.full().map(own => "about {decimal(own.tenths)} new defects") else "yield unknown"
    if words.is_empty() { words.push("Where to look next") }
    words.push("Send {who} ({expected}) to: {group.pages.join(", ")}")
  }

  words
}
