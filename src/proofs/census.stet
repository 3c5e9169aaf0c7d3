// Why a count doesn't depend on which id stands for each defect, or on their order.
part of census

pub proof fn same_defect_is_an_equivalence(duplicates: [Duplicate]) {
  claim every a: Text, b: Text {
    is_same_defect(duplicates, a, b) == is_same_defect(duplicates, b, a)
  }

  claim every a: Text, b: Text, c: Text {
    if is_same_defect(duplicates, a, b) and is_same_defect(duplicates, b, c) {
      is_same_defect(duplicates, a, c)
    }
  }

  if not duplicates.is_empty() {
    same_defect_is_an_equivalence(duplicates[..duplicates.size - 1])
  }
}

proof fn listed_under_any_id(duplicates: [Duplicate], ids: [Text], id: Text, other: Text) {
  require is_listed(duplicates, ids, id), is_same_defect(duplicates, id, other)

  claim is_listed(duplicates, ids, other)

  same_defect_is_an_equivalence(duplicates)
}

proof fn reported_is_listed(audit: Audit, id: Text) {
  require any finding in audit.findings { is_same_defect(audit.duplicates, finding.defect, id) }

  claim is_listed(audit.duplicates, defects(audit), id)

  at = audit.findings.find_where(finding => is_same_defect(audit.duplicates, finding.defect, id))
    else return
  prove is_listed(
    audit.duplicates,
    first_ids(audit.duplicates, audit.findings),
    audit.findings[at].defect,
  )
  listed_under_any_id(audit.duplicates, defects(audit), audit.findings[at].defect, id)
}

// Two lists that each name a defect at most once give the same sum, if what one of them leaves out
// adds nothing to the other's.
pub proof fn sums_agree(
  duplicates: [Duplicate],
  xs: [Text],
  ys: [Text],
  f: fn(Text) -> Int,
  g: fn(Text) -> Int,
) {
  require are_different(duplicates, xs), are_different(duplicates, ys)
  require every x in xs { f(x) == 0 or is_listed(duplicates, ys, x) }
  require every y in ys { g(y) == 0 or is_listed(duplicates, xs, y) }
  require every x in xs {
    every y in ys {
      if is_same_defect(duplicates, x, y) { f(x) == g(y) }
    }
  }

  claim xs.sum(f) == ys.sum(g)

  same_defect_is_an_equivalence(duplicates)
  x = xs.last() else return
  rest = xs[..xs.size - 1]
  if ys.find_where(y => is_same_defect(duplicates, x, y)) is some(at) {
    sum_without(ys, at, g)
    sums_agree(duplicates, rest, ys.without(at), f, g)
  } else {
    sums_agree(duplicates, rest, ys, f, g)
  }
}

// The same, for a sum over all of an audit's defects.
pub proof fn sum_of_defects(audit: Audit, f: fn(Text) -> Int, ids: [Text], g: fn(Text) -> Int) {
  require stand_for_defects(audit, ids)
  require every finding in audit.findings {
    f(finding.defect) == 0 or is_listed(audit.duplicates, ids, finding.defect)
  }

  require every finding in audit.findings {
    every id in ids {
      if is_same_defect(audit.duplicates, finding.defect, id) { f(finding.defect) == g(id) }
    }
  }

  claim defects(audit).sum(f) == ids.sum(g)

  prove every id in ids { is_listed(audit.duplicates, defects(audit), id) } by {
    reported_is_listed(audit, id)
  }

  sums_agree(audit.duplicates, defects(audit), ids, f, g)
}

pub proof fn count_of_defects(audit: Audit, f: fn(Text) -> Bool, ids: [Text], g: fn(Text) -> Bool) {
  require stand_for_defects(audit, ids)
  require every finding in audit.findings {
    not f(finding.defect) or is_listed(audit.duplicates, ids, finding.defect)
  }

  require every finding in audit.findings {
    every id in ids {
      if is_same_defect(audit.duplicates, finding.defect, id) { f(finding.defect) == g(id) }
    }
  }

  claim defects(audit).count(f) == ids.count(g)

  sum_of_defects(audit, x => if f(x) { 1 } else { 0 }, ids, y => if g(y) { 1 } else { 0 })
}

// Whether each id names a different defect, which somebody reported.
pub spec fn stand_for_defects(audit: Audit, ids: [Text]) -> Bool {
  are_different(audit.duplicates, ids) and every id in ids {
    any finding in audit.findings { is_same_defect(audit.duplicates, finding.defect, id) }
  }
}
