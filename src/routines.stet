// Reports the uses of the routines that hints name.
part of flow

// Reports a pointer that makes no access. Its constant address still names an object or a table.
fn Walk.mention(self, pointer: Sum, site: Site, edit found: Collector) {
  if pointer.trust() is :lost { return }
  address = pointer.address() else return
  innermost = pointer.resolve((_, element, _) => { _ = @reach_of(element, pointer, edit found) })
  _ = @reach_of(innermost, pointer, edit found)
  found.add(site, :address(address.base))
}

// The call copies r2 bytes from r1 to r0.
fn Walk.report_copy(self, site: Site, edit found: Collector) {
  (to, from) = (@registers[0], @registers[1])
  constant = if is_traced(to) and is_traced(from) {
    @registers[2].value().as_number().single()
  } else {
    none
  }

  if constant is none { found.add(site, :uncarried) }
  size = u32.wrap(constant else 0)
  if size == 0 {
    for pointer in [to, from] { @mention(pointer, site, edit found) }
    return
  }

  (destination, source) = (@resolve(to, site, edit found), @resolve(from, site, edit found))
  found.add(site, :destination(found.pointer(destination), size))
  found.add(site, :source(found.pointer(source), size))
}

fn is_traced(pointer: Sum) -> Bool {
  pointer.trust() is not :lost and pointer.value().base is not :number
}
