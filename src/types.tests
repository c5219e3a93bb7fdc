test "merging two types merges what their shared fields point to" {
  var types = Types.new()
  (a, b) = (types.fresh(), types.fresh())
  a_next = types.child(a, :field(0, 4), 0)
  b_next = types.child(b, :field(0, 4), 0)
  b_other = types.child(b, :field(4, 4), 0)
  types.merge(a, b)
  expect types.members(a).size == 2
  expect types.root(a_next) == types.root(b_next) and types.root(a_next) != types.root(b_other)
}

test "a chain of any length folds into a type that points to itself" {
  var types = Types.new()
  head = types.fresh()
  var last = head
  for _ in 0..10_000 { last = types.child(last, :field(0, 4), 0) }
  types.merge(head, types.child(head, :field(0, 4), 0))
  expect types.root(last) == types.root(head)
}

test "a type is dereferenced once a part of a part of it is" {
  var types = Types.new()
  (outer, record) = (types.fresh(), types.fresh())
  inner = types.child(types.child(outer, :part(4), 0), :array(0, 8, none), 0)
  content = types.child(record, :field(0, 4), 0)
  expect not types.is_dereferenced(outer)
  types.merge(inner, record)
  expect types.is_dereferenced(outer) and not types.is_dereferenced(content)
}

type Pick = Int where 0 <= it < 4
type Step = place(Pick) | merge(Pick, Pick)

test "each place meets each of its type's members exactly once" (
  fields: List<(Pick, Pick)>,
  steps: List<Step>,
) {
  var types = Types.new(), places = List<TypeId>(), done = List<(Instance, Member)>()
  ids = List.filled_by(4, _ => types.fresh())
  for (holder, offset) in fields { _ = types.child(ids[holder], :field(offset, 1), 0) }

  for step in steps {
    match step {
      :merge(a, b) => types.merge(ids[a], ids[b])
      :place(holder) => {
        types.add_instance(ids[holder], :place(PlaceId(places.size)))
        places.push(ids[holder])
      }
    }
  }

  while types.next_task() is some(task) { done.push((task.instance, task.member)) }

  expect done.size == places.sum(id => types.members(id).size)
  for place, id in places {
    for (member, _) in types.members(id) { expect done.has((:place(PlaceId(place)), member)) }
  }
}

test "a copy dereferences a type and its holders, but only a load or a store accesses them" {
  var types = Types.new()
  outer = types.fresh()
  inner = types.child(outer, :part(4), 0)
  _ = types.child(inner, :source(0, 8), 0)
  expect types.is_dereferenced(outer) and not types.is_accessed(outer)
  _ = types.child(inner, :field(0, 2), 0)
  expect types.is_accessed(outer)
}

test "a carried access meets the places that its type has, and those that it gets" {
  var types = Types.new(), done = List<Instance>()
  bytes = types.child(types.fresh(), :source(0, 8), 0)
  types.add_instance(bytes, :place(0))
  expect types.carry(bytes, 4, 4, 0) == types.carry(bytes, 4, 4, 1)
  types.add_instance(bytes, :place(1))
  while types.next_task() is some(task) { done.push(task.instance) }
  expect done.size == 2 and done.has(:place(0)) and done.has(:place(1))
}

test "a merge that waits for a type to be dereferenced goes only one way, and along chains" {
  var types = Types.new()
  [a, b, c, d, twin, pointer] = List.filled_by(6, _ => types.fresh()) else panic("there are six")
  _ = types.child(pointer, :field(0, 1), 0)
  types.add_instance(pointer, :place(0))
  for (first, second) in [(a, b), (b, c), (c, d)] { types.merge_once_dereferenced(first, second) }

  // Either of the two may be the heavier.
  for place in 1..each(1, 5) { types.add_instance(twin, :place(PlaceId(place))) }
  types.merge(twin, b)
  expect types.root(b) != types.root(c)
  types.merge(twin, pointer)
  expect types.root(d) == types.root(pointer) and not types.is_dereferenced(a)
}
