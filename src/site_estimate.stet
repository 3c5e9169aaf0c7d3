// Adds the groups' estimates up to one for the whole site.
import ./categories { Category }
import ./comparison { Comparison }
import ./interval { Interval }
import ./names { sorted_by_name }

pub data SiteEstimate {
  found: Size,       // Distinct defects that anyone found on any page.
  remaining: Size,   // The sum of the groups' remainders.
  range: Interval?,  // There's none if the total is only a minimum.
  is_thin: Bool,     // Whether the overlap is thin in any estimated group.
  categories: List<Category>,
}

pub fn add_up(comparisons: [Comparison]) -> SiteEstimate? {
  claim (result is not none) == any comparison in comparisons { comparison.estimate is not none }
  claim if result is some(site) {
    site.found == comparisons.sum(comparison => comparison.defects.size)
      and site.remaining
        == comparisons.sum(comparison => comparison.estimate?.figures.estimate.remaining else 0)
      and site.is_minimum() == (site.range is none)
      and site.is_minimum() == any comparison in comparisons { comparison.is_minimum() }
  }

  estimates = comparisons.filter_map(comparison => comparison.estimate)
  if estimates.is_empty() { return none }

  remaining = comparisons.sum(comparison => comparison.remaining())
  below = combined(estimates.map(estimate => estimate.remaining() - estimate.figures.range.low))
  above = combined(estimates.map(estimate => estimate.figures.range.high - estimate.remaining()))
  is_minimum = comparisons.any(comparison => comparison.is_minimum())
  SiteEstimate {
    found: comparisons.sum(comparison => comparison.defects.size),
    remaining,
    range: if is_minimum {
      none
    } else {
      Interval { low: remaining - below, high: remaining + above }
    },
    is_thin: estimates.any(estimate => estimate.overlap.is_thin()),
    categories: by_category(comparisons),
  }
}

pub fn SiteEstimate.total(self) -> Int { @found + @remaining }

// Whether the total is only a minimum, as it is if any group's is.
pub fn SiteEstimate.is_minimum(self) -> Bool { @range is none }

// Each category's sum over the groups, sorted by name.
fn by_category(comparisons: [Comparison]) -> List<Category> {
  var by_name = Map<Text, Category>()
  for comparison in comparisons {
    for category in comparison.categories {
      edit sum = by_name.get_or_insert(category.name, Category { name: category.name })
      sum.found += category.found
      sum.remaining += category.remaining
      if category.has_overlap { sum.has_overlap = true }
    }
  }

  sorted_by_name(by_name.values(), category => category.name)
}

// The square root, rounded up, of the summed squares. Those can be too large for an Int, or to be
// exact in floating point, so this searches for it. It's never above the plain sum.
fn combined(distances: [Size]) -> Size {
  squares = distances.sum(distance => i128(distance) * distance)
  var low = 0, high = distances.sum()
  while low < high {
    middle = low + (high - low) / 2
    if i128(middle) * middle < squares { low = middle + 1 } else { high = middle }
  }

  low
}
