// Reports the uses of the routines that hints name.
part of flow

// Reports a pointer that makes no access. Its constant address still names an object or a table.
fn Walk.mention(self, pointer: Sum, site: Site, edit found: Collector) {
  if pointer.trust() is :lost { return }
  address = pointer.address() else return
  innermost = pointer.resolve((_, element, _) => { _ = @reach_of(element, pointer, edit found) })
  _ = @reach_of(innermost, pointer, edit found)
  found.add(site, :address(address.base))
}
