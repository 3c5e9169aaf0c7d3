// Shares the remainder among the categories. Most categories are too small to estimate alone, and
// separate estimates wouldn't add up to the overall one.
import ./audit { Audit }
import ./estimators { lone_pairs }
import ./names { name_key, sorted_by_name }
import ./sample { Sample }

const uncategorized = "(no category)"

pub data Category {
  name: Text,
  found: Size = 0,      // Distinct defects that anyone found.
  remaining: Size = 0,  // Its share of the remainder.
  has_overlap: Bool = false,

  // The share is worked out from these two. They belong to one estimate, so only `tabulate` counts
  // them.
  alone: Map<Text, Size> = Map(),  // Defects that exactly one compared auditor found, by auditor.
  twice: Size = 0,                 // Those that exactly two found.
}

pub fn Category.once(self) -> Size { @alone.values().sum() }

// Each auditor's one choice of category for a defect.
pub type Votes = Map<Text, Text>

// The votes on each defect that was given a category on these pages. An auditor's first choice
// stands, so that reporting the defect again changes nothing.
pub fn votes(audit: Audit, pages: Set<Text>) -> Map<Text, Votes> {
  var by_defect = Map<Text, Votes>()
  for finding in audit.findings {
    if not pages.has(finding.page) { continue }
    category = finding.category else continue
    edit choices = by_defect.get_or_insert(finding.defect, Map())
    if not choices.has(finding.auditor) { choices[finding.auditor] = category }
  }

  by_defect
}

// The category that the most auditors chose. A tie goes to the name that sorts first.
pub fn winner(choices: Votes) -> Text {
  var counts = Map<Text, Int>()
  for _, category in choices { counts.increment(category) }
  counts.keys().min_by(name => (-counts[name], name_key(name)))
    else panic("a defect is only listed once it has a vote")
}

fn defects_by_category(audit: Audit, pages: Set<Text>) -> Map<Text, List<Text>> {
  claim result.values().sum(own => own.size) == audit.defects_on(pages).size

  by_defect = votes(audit, pages)
  var by_name = Map<Text, List<Text>>()
  defects = audit.defects_on(pages).into_list()
  for at, defect in take defects {
    invariant by_name.values().sum(own => own.size) == at

    name: Text = if by_defect.get(defect) is some(cast) { winner(cast) } else { uncategorized }
    by_name.get_or_insert(name, []).push(defect)
  }

  by_name
}

// The categories on pages that have no estimate, and so no overlap and no remainder to share.
pub fn without_estimate(audit: Audit, pages: Set<Text>) -> List<Category> {
  claim result.sum(category => category.found) == audit.defects_on(pages).size

  defects_by_category(audit, pages).map((name, defects) => Category { name, found: defects.size })
}

// The categories on the sample's pages, sorted by name and ready for `share_remainder`.
pub fn tabulate(audit: Audit, sample: Sample) -> List<Category> {
  // No defect is lost, or counted under two categories.
  claim result.sum(category => category.found) == audit.defects_on(sample.pages).size

  listed = defects_by_category(audit, sample.pages).map((name, own) => tally(name, own, sample))
  sorted_by_name(listed, category => category.name)
}

fn tally(name: Str, defects: [Text], sample: Sample) -> Category {
  claim result.found == defects.size

  var category = Category { name, found: defects.size }
  for defect in defects {
    finders = sample.finders.get(defect) else continue
    if finders.size == 1 { category.alone.get_or_insert(finders.key_at(0), 0) += 1 }
    if finders.size == 2 { category.twice += 1 }
    if finders.size >= 2 { category.has_overlap = true }
  }

  category
}

// Returns the categories, each with its share in whole defects.
pub fn share_remainder(remaining: Size, take categories: List<Category>) -> List<Category> {
  require remaining == 0 or categories.any(category => category.once() > 0)

  spec given = old categories
  claim result.size == given.size and result.sum(category => category.remaining) == remaining
  claim result.sum(category => category.found) == given.sum(category => category.found)
  claim every at, category in given {
    identical(result[at], Category { ..category, remaining: result[at].remaining })
  }

  // Nothing is said to remain in a category where every find was confirmed.
  claim every at, category in given {
    if category.once() == 0 { result[at].remaining == 0 }
  }

  shares = split(remaining, categories)
  for at, edit category in categories { category.remaining = shares[at] }
  categories
}

type Whole = Decimal(0)

fn split(remaining: Size, categories: [Category]) -> List<Int> {
  if remaining == 0 { return List.filled(categories.size, 0) }
  shares = Whole.units(remaining).split_by_weights(categories.map(category => weight(category)))
    else panic("a category with a lone find has a positive weight")
  shares.map(share => share.units)
}

// Chao's ratio, in thousandths, so that a category where the auditors seldom agree gets more.
// It goes by pairs of lone finds, as the remainder does, since one auditor's lone finds may only
// show their skill. The finds themselves are added so that such a category still gets a share.
fn weight(category: Category) -> Int {
  pairs = lone_pairs(category.alone.values())
  (1000 * (2 * pairs + category.once())).ceil_div(category.twice + 1)
}
