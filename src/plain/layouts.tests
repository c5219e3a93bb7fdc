// Describes the inferred layouts for a person: first the globals, and then each record that they
// lead to.
import ./placement { Placement }
import ./series { address }
import ./types { Member, TypeId }

type Writer {
  found: read Placement,
  numbers: Map<TypeId, Int> = Map(),
  records: List<TypeId> = [],  // In the order in which they were first mentioned.
}

// What the code has shown of one array's length, over all its uses.
type Length { counted: Int = 1, is_open: Bool = false }

pub fn describe(found: Placement) -> Text {
  var writer = Writer { found }, text = "globals\n"
  for (offset, id) in found.globals {
    for (inner, line) in writer.lines(id, Int(offset)) {
      text.add("  {address(offset + inner)}  {line}\n")
    }
  }

  var offsets = Map<TypeId, List<u32>>()
  for place in found.places {
    offsets.get_or_insert(found.types.root(place.type_id), []).push(place.offset)
  }

  var done = 0
  while done < writer.records.size {
    id = writer.records[done]
    done += 1
    places = offsets.swap_remove(id) else []
    text.add("\nrecord{done}, {whereabouts(places)}\n")
    for (offset, line) in writer.lines(id, places.min().map(at => Int(at))) {
      label = if offset < 0 { "{offset}" } else { "+{offset}" }
      text.add("  {label.pad_end(4)}  {line}\n")
    }
  }

  text
}

fn whereabouts(take offsets: List<u32>) -> Text {
  offsets.sort_by_int(offset => offset)
  offsets.dedup()
  first = address(offsets.first() else return "not found in the data")
  if offsets.size == 1 { "at {first}" } else { "in {offsets.size} places from {first}" }
}

// Returns a line for each of a type's members, in the order of their offsets. `lowest` is its
// first place in the data, where its arrays have the most room.
fn Writer.lines(edit self, id: TypeId, lowest: Int?) -> List<(Int, Text)> {
  types = @found.types
  var members = List<(Member, TypeId)>(), lengths = Map<(Int, Int), Length>()
  for member, link in types.members(id) {
    if member is not :field(..) and not types.is_accessed(link.child) { continue }
    if member is :array(offset, stride, count) {
      if not lengths.has((offset, stride.abs())) { members.push((member, link.child)) }
      edit length = lengths.get_or_insert((offset, stride.abs()), Length {})
      if count is some(known) and @is_length(known, stride, lowest.map(at => at + offset)) {
        length.counted = max(length.counted, known)
      } else if @found.globals.first_where(global => global.1 == id) is some((at, _))
          and @found.hinted_count(at + offset, stride) is some(hinted) {
        length.counted = max(length.counted, hinted)
      } else {
        length.is_open = true
      }
    } else {
      members.push((member, link.child))
    }
  }

  members.sort_by_int(((member, _)) => member.offset())
  members.map(
    ((member, child)) => (
      member.offset(),
      match member {
        :field(_, _) if types.is_accessed(child) => "pointer to {@name(child)}"
        :field(_, width) => "u{8 * width}"
        :part(offset) if types.root(child) == types.root(id) =>
          "another {@name(id)}, stride {offset}"
        :part(_) => @name(child)
        :array(offset, stride, _) => {
          length = lengths.get((offset, stride.abs())) else panic("each array has a length")
          "{@name(child)}[{length.text()}], stride {stride.abs()}"
        }
        :copied(..) => panic("its child is never accessed")
      },
    )
  )
}

// Whether a limit was used as the length of an array that starts here, if it's in the data at all.
fn Writer.is_length(self, count: Int, stride: Int, first: Int?) -> Bool {
  count == 1 or @found.has_room_for(first else return true, stride, count)
}

fn Length.text(self) -> Text {
  if not @is_open { "{@counted}" } else if @counted == 1 { "?" } else { "{@counted} or more" }
}

// A type that's just one number doesn't need a record of its own.
fn Writer.name(edit self, id: TypeId) -> Text {
  members = @found.types.members(id)
  if members.count((member, _) => member is not :copied(..)) == 1 {
    for member, link in members {
      if member is :field(0, width) and not @found.types.is_accessed(link.child) {
        return "u{8 * width}"
      }
    }
  }

  root = @found.types.root(id)
  number = @numbers.get_or_insert(root, @records.size + 1)
  if number > @records.size { @records.push(root) }
  "record{number}"
}
