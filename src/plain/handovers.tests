// Finds which values a call or a return has handed a number that skips values.
import ./machine { Site }
import ./value { Base }

pub type Link =
  | made(from: Base, to: Base, is_pointer: Bool)
  | scaled(Base)
  | call(Site, callee: Site)

// Returns all that's made from these values, including the results of calls that return them.
fn made_from(links: [Link], returns: Set<(Site, u8)>, take found: Set<Base>) -> Set<Base> {
  loop {
    size = found.size
    for link in links {
      match link {
        :made(from, to, _) => if found.has(from) { _ = found.add(to) }
        :call(site, callee) => for (function, register) in returns {
          if function == callee and found.has(:argument(site, register)) {
            _ = found.add(:result(site))
          }
        }
        :scaled(_) => {}
      }
    }

    if found.size == size { return found }
  }
}

// Returns each function and parameter for which the function's result is made from the parameter.
fn returned_parameters(links: [Link]) -> Set<(Site, u8)> {
  var returns = Set<(Site, u8)>()
  loop {
    size = returns.size
    for link in links {
      :made(:parameter(function, register), _, _) = link else continue
      if returns.has((function, register)) { continue }
      if made_from(links, returns, Set.of([Base.parameter(function, register)]))
          .has(:returned(function)) {
        _ = returns.add((function, register))
      }
    }

    if returns.size == size { return returns }
  }
}

// Returns the scaled values, each with false, and the pointers with a scaled index, each with true.
pub fn follow(links: [Link]) -> Set<(Base, Bool)> {
  var scaled = Set<Base>()
  for link in links {
    if link is :scaled(name) { _ = scaled.add(name) }
  }

  if scaled.is_empty() { return Set() }

  // A number goes up through any returns first, and then down through any calls.
  returns = returned_parameters(links)
  for is_upward in [true, false] {
    var size = 0
    while replace(edit size, scaled.size) < scaled.size {
      scaled = made_from(links, returns, scaled)
      for link in links {
        :call(site, callee) = link else continue
        if is_upward and scaled.has(:returned(callee)) { _ = scaled.add(:result(site)) }
        for register in 0..machine.register_count {
          if not is_upward and scaled.has(:argument(site, machine.Register(register))) {
            _ = scaled.add(:parameter(callee, machine.Register(register)))
          }
        }
      }
    }
  }

  var found = Set.of(scaled.map(name => (name, false))), size = 0
  while replace(edit size, found.size) < found.size {
    for link in links {
      if link is :made(from, to, is_pointer) and found.has((from, is_pointer)) {
        _ = found.add((to, true))
      }
    }
  }

  found
}
