// Why a count doesn't depend on which id stands for each defect, or on their order.
part of census

pub proof fn same_defect_is_an_equivalence(duplicates: [Duplicate]) {
  claim every a: Text, b: Text {
    is_same_defect(duplicates, a, b) == is_same_defect(duplicates, b, a)
  }

  claim every a: Text, b: Text, c: Text {
    if is_same_defect(duplicates, a, b) and is_same_defect(duplicates, b, c) {
      is_same_defect(duplicates, a, c)
    }
  }

  if not duplicates.is_empty() {
    same_defect_is_an_equivalence(duplicates[..duplicates.size - 1])
  }
}

proof fn listed_under_any_id(duplicates: [Duplicate], ids: [Text], id: Text, other: Text) {
  require is_listed(duplicates, ids, id), is_same_defect(duplicates, id, other)

  claim is_listed(duplicates, ids, other)

  same_defect_is_an_equivalence(duplicates)
}

proof fn reported_is_listed(audit: Audit, id: Text) {
  require any finding in audit.findings { is_same_defect(audit.duplicates, finding.defect, id) }

  claim is_listed(audit.duplicates, defects(audit), id)

  at = audit.findings.find_where(finding => is_same_defect(audit.duplicates, finding.defect, id))
    else return
  listed_under_any_id(audit.duplicates, defects(audit), audit.findings[at].defect, id)
}

// Two lists that each name a defect at most once give the same sum, if what one of them leaves out
// adds nothing to the other's.
proof fn sums_agree(
  duplicates: [Duplicate],
  xs: [Text],
  ys: [Text],
  f: fn(Text) -> Int,
  g: fn(Text) -> Int,
) {
  require are_different(duplicates, xs), are_different(duplicates, ys)
  require every x in xs { f(x) == 0 or is_listed(duplicates, ys, x) }
  require every y in ys { g(y) == 0 or is_listed(duplicates, xs, y) }
  require every x in xs {
    every y in ys {
      if is_same_defect(duplicates, x, y) { f(x) == g(y) }
    }
  }

  claim xs.sum(f) == ys.sum(g)

  same_defect_is_an_equivalence(duplicates)
  x = xs.last() else return
  rest = xs[..xs.size - 1]
  if ys.find_where(y => is_same_defect(duplicates, x, y)) is some(at) {
    sum_without(ys, at, g)
    sums_agree(duplicates, rest, ys.without(at), f, g)
  } else {
    sums_agree(duplicates, rest, ys, f, g)
  }
}

proof fn counts_agree(
  duplicates: [Duplicate],
  xs: [Text],
  ys: [Text],
  f: fn(Text) -> Bool,
  g: fn(Text) -> Bool,
) {
  require are_different(duplicates, xs), are_different(duplicates, ys)
  require every x in xs { not f(x) or is_listed(duplicates, ys, x) }
  require every y in ys { not g(y) or is_listed(duplicates, xs, y) }
  require every x in xs {
    every y in ys {
      if is_same_defect(duplicates, x, y) { f(x) == g(y) }
    }
  }

  claim xs.count(f) == ys.count(g)

  sums_agree(duplicates, xs, ys, x => if f(x) { 1 } else { 0 }, y => if g(y) { 1 } else { 0 })
}

// A sum over an audit's defects can be taken over any list that names them instead.
pub proof fn sum_of_defects(audit: Audit, f: fn(Text) -> Int, ids: [Text], g: fn(Text) -> Int) {
  require stand_for_defects(audit, ids)
  require every finding in audit.findings {
    f(finding.defect) == 0 or is_listed(audit.duplicates, ids, finding.defect)
  }

  require every finding in audit.findings {
    every id in ids {
      if is_same_defect(audit.duplicates, finding.defect, id) { f(finding.defect) == g(id) }
    }
  }

  claim defects(audit).sum(f) == ids.sum(g)

  prove every id in ids { is_listed(audit.duplicates, defects(audit), id) } by {
    reported_is_listed(audit, id)
  }

  sums_agree(audit.duplicates, defects(audit), ids, f, g)
}

pub proof fn count_of_defects(audit: Audit, f: fn(Text) -> Bool, ids: [Text], g: fn(Text) -> Bool) {
  require stand_for_defects(audit, ids)
  require every finding in audit.findings {
    not f(finding.defect) or is_listed(audit.duplicates, ids, finding.defect)
  }

  require every finding in audit.findings {
    every id in ids {
      if is_same_defect(audit.duplicates, finding.defect, id) { f(finding.defect) == g(id) }
    }
  }

  claim defects(audit).count(f) == ids.count(g)

  sum_of_defects(audit, x => if f(x) { 1 } else { 0 }, ids, y => if g(y) { 1 } else { 0 })
}

// Whether each id names a different defect, which somebody reported.
pub spec fn stand_for_defects(audit: Audit, ids: [Text]) -> Bool {
  are_different(audit.duplicates, ids) and every id in ids {
    any finding in audit.findings { is_same_defect(audit.duplicates, finding.defect, id) }
  }
}

// Whether each find on a shared page of one audit is also made in the other.
pub spec fn finds_are_in(audit: Audit, other: Audit, compared: Set<Text>) -> Bool {
  every finding in audit.findings {
    if is_shared(audit, compared, finding.page) {
      is_found_by(other, compared, finding.defect, finding.auditor)
    }
  }
}

pub spec fn have_same_finds(audit: Audit, other: Audit, compared: Set<Text>) -> Bool {
  identical(audit.duplicates, other.duplicates)
    and finds_are_in(audit, other, compared)
    and finds_are_in(other, audit, compared)
}

proof fn finds_carry_over(
  audit: Audit,
  other: Audit,
  compared: Set<Text>,
  id: Text,
  other_id: Text,
) {
  require identical(audit.duplicates, other.duplicates), finds_are_in(audit, other, compared)
  require is_same_defect(audit.duplicates, id, other_id)

  claim every auditor: Text {
    if is_found_by(audit, compared, id, auditor) { is_found_by(other, compared, other_id, auditor) }
  }

  claim if is_found(audit, compared, id) { is_found(other, compared, other_id) }

  same_defect_is_an_equivalence(audit.duplicates)
}

proof fn same_finders(audit: Audit, other: Audit, compared: Set<Text>, id: Text, other_id: Text) {
  require have_same_finds(audit, other, compared), is_same_defect(audit.duplicates, id, other_id)

  claim every auditor: Text {
    is_found_by(audit, compared, id, auditor) == is_found_by(other, compared, other_id, auditor)
  }

  claim is_found(audit, compared, id) == is_found(other, compared, other_id)
  claim finder_count(audit, compared, id) == finder_count(other, compared, other_id)

  prove is_same_defect(audit.duplicates, other_id, id) by {
    same_defect_is_an_equivalence(audit.duplicates)
  }

  finds_carry_over(audit, other, compared, id, other_id)  // Each audit has the other's finders,
  finds_carry_over(other, audit, compared, other_id, id)  // so they have the same ones.
}

proof fn found_is_listed(audit: Audit, other: Audit, compared: Set<Text>) {
  require have_same_finds(audit, other, compared)

  claim every id: Text {
    if is_found(audit, compared, id) or finder_count(audit, compared, id) != 0 {
      is_listed(audit.duplicates, defects(other), id)
    }
  } by {
    same_finders(audit, other, compared, id, id)
    reported_is_listed(other, id)
  }
}

pub proof fn same_finds_give_same_counts(audit: Audit, other: Audit, compared: Set<Text>) {
  require have_same_finds(audit, other, compared)

  spec duplicates = audit.duplicates
  claim found(audit, compared) == found(other, compared) by {
    counts_agree(
      duplicates,
      defects(audit),
      defects(other),
      id => is_found(audit, compared, id),
      id => is_found(other, compared, id),
    )
  }

  claim found_by_compared(audit, compared) == found_by_compared(other, compared) by {
    counts_agree(
      duplicates,
      defects(audit),
      defects(other),
      id => finder_count(audit, compared, id) >= 1,
      id => finder_count(other, compared, id) >= 1,
    )
  }

  claim every n in 1..3 {
    found_by_exactly(audit, compared, n) == found_by_exactly(other, compared, n)
  } by {
    counts_agree(
      duplicates,
      defects(audit),
      defects(other),
      id => finder_count(audit, compared, id) == n,
      id => finder_count(other, compared, id) == n,
    )
  }

  claim every auditor in compared {
    found_alone(audit, compared, auditor) == found_alone(other, compared, auditor)
  } by {
    counts_agree(
      duplicates,
      defects(audit),
      defects(other),
      id => finder_count(audit, compared, id) == 1 and is_found_by(audit, compared, id, auditor),
      id => finder_count(other, compared, id) == 1 and is_found_by(other, compared, id, auditor),
    )
  }

  claim recaptures(audit, compared) == recaptures(other, compared) by {
    sums_agree(
      duplicates,
      defects(audit),
      defects(other),
      id => max(finder_count(audit, compared, id) - 1, 0),
      id => max(finder_count(other, compared, id) - 1, 0),
    )
  }

  found_is_listed(audit, other, compared)
  found_is_listed(other, audit, compared)  // The lists are matched up in both directions.
  prove every id: Text, other_id: Text {
    if is_same_defect(duplicates, id, other_id) {
      is_found(audit, compared, id) == is_found(other, compared, other_id)
        and finder_count(audit, compared, id) == finder_count(other, compared, other_id)
        and every auditor: Text {
          is_found_by(audit, compared, id, auditor)
            == is_found_by(other, compared, other_id, auditor)
        }
    }
  } by {
    same_finders(audit, other, compared, id, other_id)
  }
}
