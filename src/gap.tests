// Lists every way to fill the gap.
fn fillings(gap: Gap) -> List<List<Kind>> {
  if gap.size == 0 {
    return if gap.from == gap.to { [[]] } else { [] }
  }

  var found = List<List<Kind>>()
  for kind in Kind.all {
    if kind.from != gap.from { continue }
    for rest in fillings(Gap { ..gap, from: kind.to, size: gap.size - 1 }) {
      found.push([kind] + rest)
    }
  }

  found
}

test "a gap may hold just the kinds that some filling of it has" {
  gap = Gap { from: each(Phase.all), to: each(Phase.all), size: each(0..=6) }
  ways = fillings(gap)
  expect gap.is_possible() == (ways.size > 0)
  for kind in Kind.all { expect gap.may_hold(kind) == ways.any(way => way.has(kind)) }
  expect gap.may_hold_whole_sale()
    == ways.any(way => way.find(:stop) is some(at) and at < way.size - 1)
}
