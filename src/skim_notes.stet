// What a skim has seen. It's reported at the function's end, when the loop's limit is known.
part of skim

type Action =
  | parameter(Register)
  | call(callee: Site)
  | address(offset: u32)
  | assign_number(to: Base)  // The note's pointer has the size of its factor.
  // These use the note's pointer.
  | access(width: u8)
  | transfer
  | assign(to: Base)

type Note {
  site: Site,
  action: Action,
  pointer: Known,
  field: i32,
  // From here on, a comparison may have given the value that this produced an upper bound.
  bounded_at: Site = nowhere,
}
  claim is_valid_note(@action, @pointer, @field)

spec fn is_valid_note(action: Action, pointer: Known, field: i32) -> Bool {
  -small < field < small
    and pointer.factor >= 0
    and (action is not :assign(_) or (action is :assign(to) and is_in_code(to)))
}

spec fn is_in_code(base: Base) -> Bool {
  if base is :parameter(callee, _) { callee < max_code_size } else { true }
}

inline fn Skim.note(
  edit self,
  action: Action,
  pointer: Known = Known { kind: :number },
  field: i32 = 0,
) -> u32 {
  proved require is_valid_note(action, pointer, field)
  proved require pointer.kind is :global or pointer.source <= @notes.size

  @notes.push(Note { site: @site, action, pointer, field })
  u32(@notes.size - 1)
}

inline fn Skim.bound(edit self, known: Known, site: Site) {
  edit note = @notes[known.source]
  note.bounded_at = min(note.bounded_at, site)
}

inline fn Skim.is_unbounded(self, known: Known) -> Bool { @site < @notes[known.source].bounded_at }

// Returns false unless this is still certain to be taken for a pointer.
inline fn Skim.follow(edit self, pointer: Known) -> Bool {
  if pointer.factor != 0 and not @counting.is_open { return false }
  @widest_factor = max(@widest_factor, pointer.factor)
  if pointer.kind is :global { return Int(pointer.source) + pointer.constant <= @data_size }
  if pointer.kind is not :word { return false }
  edit action = @notes[pointer.source].action
  if action is :access(_) { action = :transfer }
  @is_unbounded(pointer)
}

// Returns false, having reported nothing, if an offset isn't small.
inline fn Skim.report(edit self, function: Site, edit found: Collector) -> Bool {
  claim never panics except [facts.intern]

  highest = Int(@counting.limit else (@counting.first + @counting.step))
  if highest * @widest_factor >= small { return false }

  passes = @counting.passes()
  for position in 0..@notes.size {
    note = @notes[position]
    @report_handling(note, function, edit found)
    if not @is_repeat(note, passes) { @report_note(note, function, passes, edit found) }
  }

  true
}

inline fn Skim.report_handling(self, note: Note, function: Site, edit found: Collector) {
  proved require @notes.has(note)

  to: Base = match note.action {
    :call(callee) => return found.add_handling(:call(note.site, callee))
    :assign(:parameter(_, register)) | :assign_number(:parameter(_, register)) =>
      :argument(note.site, register)
    :assign(:returned(_)) | :assign_number(:returned(_)) => :returned(function)
    else => return
  }

  if Int(note.pointer.factor) * @counting.step > 1 { return found.add_handling(:scaled(to)) }
  if note.pointer.kind is not :word { return }
  source = @notes[note.pointer.source]
  match source.action {
    :parameter(register) => found.add_handling(:made(:parameter(function, register), to, true))
    :call(_) => found.add_handling(:made(:result(source.site), to, true))
    else => {}
  }
}

// Whether an earlier function did the same with a constant address. Most of them do.
inline fn Skim.is_repeat(edit self, note: Note, passes: u32) -> Bool {
  Known { kind, source, constant, factor, inset } = note.pointer
  (width, target): (u8, u32) = match note.action {
    :access(width) => (width, 0)
    :assign(:parameter(callee, register)) => (0, callee * register_count + register)
    else => return false
  }

  // The key has 12 bits for each of these, and none for the loop's start and step.
  (added, scale, offset) = (u64.wrap(constant), u64.wrap(factor), u64.wrap(inset + note.field))
  if kind is not :global
      or (added | scale | offset) >= 1 << 12
      or @counting.first != 0
      or @counting.step > 1 {
    return false
  }

  place = (u64(source) << 39) | (added << 27) | (scale << 15) | (offset << 3) | u64(width)
  not @reported.add(place, pair(passes + 1, target))
}

fn Skim.report_note(self, note: Note, function: Site, passes: u32, edit found: Collector) {
  proved require @notes.has(note), (passes - 1) * @counting.step < small

  match note.action {
    :parameter(_) => {}
    :call(callee) => found.add(note.site, :call(callee))
    :address(offset) => found.add(note.site, :address(offset))
    :assign_number(to) => found.add(note.site, :assign_number(to))
    :access(width) => {
      reach = @reach_of(note.pointer, function, passes, edit found)
      found.add(note.site, :access(found.pointer(reach, note.field), width))
    }
    :transfer => {
      reach = @reach_of(note.pointer, function, passes, edit found)
      found.add(note.site, :transfer(found.pointer(reach, note.field)))
    }
    :assign(to) => {
      reach = @reach_of(note.pointer, function, passes, edit found)
      found.assign(note.site, reach, to)
    }
  }
}

// If the pointer indexes a constant address, this reports that.
fn Skim.reach_of(
  self,
  pointer: Known,
  function: Site,
  passes: u32,
  edit found: Collector,
) -> Reach {
  proved require pointer.kind is :global or pointer.source < @notes.size
  proved require pointer.factor >= 0, (passes - 1) * @counting.step < small

  claim never panics except [facts.intern]

  base = @base_of(pointer, function)
  if pointer.factor == 0 {
    return Reach { level: Value { base, span: span.exactly(pointer.constant) } }
  }

  stride = Int(pointer.factor) * @counting.step
  first = Int(pointer.factor) * @counting.first + pointer.constant + pointer.inset
  offsets = span.stepping(first, stride, if passes == 0 { none } else { Int(passes) })
  level = Value.of(base).with_span(offsets, pointer.inset)
  if pointer.kind is not :global { return Reach { level } }

  address = Address { base: pointer.source, offset: Int(pointer.source) + pointer.constant }
  found.add_use(Use { stride, address, factor: pointer.factor })
  Reach { level, address: u32(address.offset) }
}

fn Skim.base_of(self, pointer: Known, function: Site) -> Base {
  if pointer.kind is :global { return :global(pointer.source) }
  match @notes[pointer.source].action {
    :parameter(register) => :parameter(function, register)
    :call(callee) => :returned(callee)
    else => :result(@notes[pointer.source].site)
  }
}
