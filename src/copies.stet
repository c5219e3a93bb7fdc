// Finds the calls of hinted copies that a person should look at.
import ./inference { Window }
import ./machine { Site }
import ./placement { Placement }
import ./types { TypeId }

// Returns the calls that may move an access without carrying it.
pub fn incomplete(found: Placement) -> List<Site> {
  known = found.accesses
  cutting = calls_where(
    found,
    found.copies.destinations,
    (from, to) => known.is_cut_at(from) or known.is_cut_at(to),
  )
  found.copies.uncarried + cutting + untraced(found)
}

// Returns the calls whose bytes may not all be in the data.
pub fn outside(found: Placement) -> List<Site> {
  calls_where(
    found,
    found.copies.destinations + found.copies.sources,
    (from, to) => from < 0 or to > found.accesses.size,
  )
}

// Returns the calls whose bytes pass the test in any of their places. Those with the same pointer
// and size are tested together.
fn calls_where(
  found: Placement,
  calls: [(Site, Window)],
  test: fn(Int, Int) -> Bool,
) -> List<Site> {
  if calls.is_empty() { return [] }
  var by_type = Map<TypeId, Map<(Int, Int), Bool>>()
  for (_, Window { holder, offset, size }) in calls {
    by_type.get_or_insert(found.types.root(holder), Map())[(offset, size)] = false
  }

  for place in found.places {
    edit windows = by_type.get(found.types.root(place.type_id)) else continue
    for (offset, size), edit passes in windows {
      passes = passes or test(place.offset + offset, place.offset + offset + size)
    }
  }

  calls.filter_map(((site, window)) => {
    windows = try by_type.get(found.types.root(window.holder))
    if windows.get((window.offset, window.size)) == true { site } else { none }
  })
}

// Returns the calls with a pointer that leads nowhere that's known, and that's a number from some
// other instruction, or is reached through one.
fn untraced(found: Placement) -> List<Site> {
  if found.copies.sources.is_empty() { return [] }
  var reached = Set<TypeId>(), pending = found.numbers.map(((_, id)) => id)
  while pending.pop() is some(id) {
    if not reached.add(found.types.root(id)) { continue }
    for (_, link) in found.types.members(id) { pending.push(link.child) }
  }

  (found.copies.destinations + found.copies.sources).filter_map(((site, window)) => {
    root = found.types.root(window.holder)
    if reached.has(root) and found.whereabouts[Int(root)].count == 0 { site } else { none }
  })
}
