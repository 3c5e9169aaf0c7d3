// Shares the remainder among the categories. Most categories are too small to estimate alone, and
// separate estimates wouldn't add up to the overall one.
import ./audit { Audit }
import ./estimators { lone_pairs }
import ./names { name_key, sorted_by_name }

const uncategorized = "(no category)"

pub data Category {
  name: Text,
  found: Size = 0,                 // Distinct defects that anyone found on the shared pages.
  alone: Map<Text, Size> = Map(),  // Those that exactly one compared auditor found, by auditor.
  twice: Size = 0,                 // Those that exactly two found.
  has_overlap: Bool = false,
}

pub fn Category.once(self) -> Size { @alone.values().sum() }

// Each auditor's one choice of category for a defect.
pub type Votes = Map<Text, Text>

// The votes on each defect that was given a category on these pages. An auditor's first choice
// stands, so that reporting the defect again changes nothing.
pub fn votes(audit: Audit, pages: Set<Text>) -> Map<Text, Votes> {
  var by_defect = Map<Text, Votes>()
  for finding in audit.findings {
    if not pages.has(finding.page) { continue }
    category = finding.category else continue
    edit choices = by_defect.get_or_insert(finding.defect, Map())
    if not choices.has(finding.auditor) { choices[finding.auditor] = category }
  }

  by_defect
}

// The category that the most auditors chose. A tie goes to the name that sorts first.
pub fn winner(choices: Votes) -> Text {
  var counts = Map<Text, Int>()
  for _, category in choices { counts.increment(category) }
  counts.keys().min_by(name => (-counts[name], name_key(name)))
    else panic("a defect is only listed once it has a vote")
}

// The categories of the defects on these pages, sorted by name. `finders` has the compared
// auditors who found each defect there.
pub fn tabulate(audit: Audit, pages: Set<Text>, finders: Map<Text, Set<Text>>) -> List<Category> {
  // No defect is lost, or counted under two categories.
  claim result.sum(category => category.found) == audit.defects_on(pages).size

  by_defect = votes(audit, pages)
  var by_name = Map<Text, Category>()
  defects = audit.defects_on(pages)
  for defect in defects {
    invariant by_name.values().sum(category => category.found) == defects.size - _rest.size()

    name: Text = if by_defect.get(defect) is some(cast) { winner(cast) } else { uncategorized }
    finder_count = finders.get(defect)?.size else 0
    edit category = by_name.get_or_insert(name, Category { name })
    category.found += 1
    if finder_count == 1 {
      category.alone.get_or_insert(finders[defect].key_at(0), 0) += 1
    }

    if finder_count == 2 { category.twice += 1 }
    if finder_count >= 2 { category.has_overlap = true }
  }

  sorted_by_name(by_name.values(), category => category.name)
}

type Whole = Decimal(0)

// Returns each category's share, in whole defects.
pub fn share_remainder(remaining: Size, categories: [Category]) -> List<Int> {
  require remaining == 0 or categories.any(category => category.once() > 0)

  claim result.size == categories.size and result.sum() == remaining
  claim every share in result { share >= 0 }

  // Nothing is said to remain in a category where every find was confirmed.
  claim every at, category in categories {
    if category.once() == 0 { result[at] == 0 }
  }

  if remaining == 0 { return List.filled(categories.size, 0) }
  shares = Whole.units(remaining).split_by_weights(categories.map(category => weight(category)))
    else panic("a category with a lone find has a positive weight")
  shares.map(share => share.units)
}

// Chao's ratio, in thousandths, so that a category where the auditors seldom agree gets more.
// It goes by pairs of lone finds, as the remainder does, since one auditor's lone finds may only
// show their skill. The finds themselves are added so that such a category still gets a share.
fn weight(category: Category) -> Int {
  pairs = lone_pairs(category.alone.values())
  (1000 * (2 * pairs + category.once())).ceil_div(category.twice + 1)
}
