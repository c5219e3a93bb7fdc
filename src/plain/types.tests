// The inferred types, in a union-find forest. A type describes the memory that a pointer leads to.
//
// Finding a type in the data can show that two more types are the same, which gives them members
// that have to be found in turn. So each type also keeps its places, and every new pairing of a
// place with a member becomes a task. No pairing is worked on twice, however the merges cascade.
import ./accesses { Width }
import ./machine { Site }

pub type TypeId = index of Types.nodes

// Something at an offset from a pointer. Each member has a child type.
pub type Member =
  // The child is what the field's content points to, if anything.
  | field(offset: Int, Width)
  // The code passes on a pointer to this offset, and the child is the type that's there.
  | part(offset: Int)
  // The child is the elements' type. An array with no count may have a negative stride.
  | array(offset: Int, stride: Int, count: Int?)
  | copied(offset: Int, size: Int)  // A hinted copy reads or writes these bytes.

pub fn Member.offset(self) -> Int {
  match self {
    :field(offset, _) | :part(offset) | :array(offset, _, _) | :copied(offset, _) => offset
  }
}

// `site` is an instruction that revealed the member.
pub data Link { child: TypeId, site: Site }

// Somewhere in the data that has a type. The placement module gives these their meaning.
pub type PlaceId = u32

pub data Task { place: PlaceId, member: Member, link: Link }

// A type that had places, and is no longer a root. What was filed under it has to be filed again.
pub data Merge { former: TypeId, places: List<PlaceId> }

type Node {
  parent: TypeId,
  weight: Int = 1,  // Counts all that has been added to this node, or to any that merged into it.
  members: Map<Member, Link> = Map(),
  places: List<PlaceId> = [],
  is_dereferenced: Bool = false,  // Until it is, the type has no tasks.
  holders: List<TypeId> = [],     // The types to mark as dereferenced when this one is.
}

pub type Types { nodes: List<Node>, tasks: List<Task>, merges: List<Merge> }

pub fn Types.new() -> Types { Types { nodes: [], tasks: [], merges: [] } }

pub fn Types.fresh(edit self) -> TypeId {
  id = TypeId(@nodes.size)
  @nodes.push(Node { parent: id })
  id
}

// Returns the one id that stands for this type and all that have merged with it. The lighter tree
// always goes under the heavier, so the path is at most logarithmic.
pub fn Types.root(self, id: TypeId) -> TypeId {
  var at = id
  while @nodes[at].parent != at { at = @nodes[at].parent }
  at
}

pub fn Types.members(self, id: TypeId) -> read Map<Member, Link> { @nodes[@root(id)].members }

// Whether any load, store or copy goes through this type or one of its parts. Every 32-bit value
// has a type, and this is what tells a pointer from a number.
pub fn Types.is_dereferenced(self, id: TypeId) -> Bool { @nodes[@root(id)].is_dereferenced }

// The same, without counting copies.
pub fn Types.is_accessed(self, id: TypeId) -> Bool {
  var seen = Set<TypeId>(), pending: List<TypeId> = [id]
  while pending.pop() is some(next) {
    if not seen.add(@root(next)) { continue }
    for member, link in @members(next) {
      if member is :field(..) { return true }
      pending.push(link.child)
    }
  }

  false
}

pub fn Types.next_task(edit self) -> Task? { @tasks.pop() }

pub fn Types.next_merge(edit self) -> Merge? { @merges.pop() }

pub fn Types.add_place(edit self, id: TypeId, place: PlaceId) {
  edit node = @nodes[@root(id)]
  node.places.push(place)
  node.weight += 1
  if node.is_dereferenced {
    for member, link in node.members { @tasks.push(Task { place, member, link }) }
  }
}

// Adds a task at each of `holder`'s places for each member that only `other` has.
fn add_missing_tasks(edit tasks: List<Task>, holder: Node, other: Node) {
  if holder.places.is_empty() { return }
  for member, link in other.members {
    if holder.members.has(member) { continue }
    for place in holder.places { tasks.push(Task { place, member, link }) }
  }
}

// Returns the member's child, and adds the member if it's new.
pub fn Types.child(edit self, id: TypeId, member: Member, site: Site) -> TypeId {
  holder = @root(id)
  if not @nodes[holder].places.is_empty() { panic("members are all added before any places") }
  if @nodes[holder].members.get(member) is some(link) { return link.child }
  child = @fresh()
  if member is :field(..) | :copied(..) {
    @mark_dereferenced(holder)
  } else {
    @nodes[child].holders.push(holder)
  }

  @nodes[holder].members[member] = Link { child, site }
  @nodes[holder].weight += 1
  child
}

// Names another instruction as the one that revealed a member.
pub fn Types.set_site(edit self, id: TypeId, member: Member, site: Site) {
  edit link = @nodes[@root(id)].members.get(member) else panic("the type has that member")
  link.site = site
}

fn Types.mark_dereferenced(edit self, id: TypeId) {
  if @is_dereferenced(id) { return }
  var pending: List<TypeId> = [id]
  while pending.pop() is some(next) {
    root = @root(next)
    if @nodes[root].is_dereferenced { continue }
    @nodes[root].is_dereferenced = true
    pending.append(replace(edit @nodes[root].holders, []))
    for place in @nodes[root].places {
      for member, link in @nodes[root].members { @tasks.push(Task { place, member, link }) }
    }
  }
}

// Makes two types one, along with the children of the members that they share.
pub fn Types.merge(edit self, first: TypeId, second: TypeId) {
  if @root(first) == @root(second) { return }
  var pending: List<(TypeId, TypeId)> = [(first, second)]
  while pending.pop() is some((a, b)) {
    var heavy = @root(a), light = @root(b)
    if heavy == light { continue }
    if @nodes[heavy].weight < @nodes[light].weight { swap(edit heavy, edit light) }
    if @is_dereferenced(heavy) { @mark_dereferenced(light) }
    if @is_dereferenced(light) { @mark_dereferenced(heavy) }

    absorbed = replace(edit @nodes[light], Node { parent: heavy })
    edit kept = @nodes[heavy]
    if kept.is_dereferenced {
      add_missing_tasks(edit @tasks, kept, absorbed)
      add_missing_tasks(edit @tasks, absorbed, kept)
    }

    for member, link in absorbed.members {
      if kept.members.get(member) is some(own) {
        pending.push((own.child, link.child))
      } else {
        kept.members[member] = link
      }
    }

    kept.places.extend(absorbed.places)
    kept.holders.extend(absorbed.holders)
    kept.weight += absorbed.weight
    if not absorbed.places.is_empty() {
      @merges.push(Merge { former: light, places: absorbed.places })
    }
  }
}
