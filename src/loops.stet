// Ranks a function's blocks, and finds which registers each loop writes, in nearly linear time.
part of blocks

// When a depth-first search entered and left a block. Both are 0 if it never got there.
type Visit { entered: Int = 0, left: Int = 0 }

fn Visit.is_within(self, other: Visit) -> Bool { other.entered <= @entered and @left <= other.left }

// A loop that can be entered in the middle may write more registers than this finds.
fn find_loops(
  edit blocks: [Block],
  arrivals: Arrivals,
  take written: List<Registers>,
  take changed: List<Registers>,
) {
  (visits, finished) = search(blocks)

  // Inner loops come first. Each then stands for all its blocks, so that none is walked twice.
  var owners = List.filled_by(blocks.size, index => index), pending = List<Int>()
  for position, head in finished {
    blocks[head].rank = u32(finished.size - 1 - position)
    arrivals.each_source(head, source => pending.push(source))
    while pending.pop() is some(index) {
      member = outermost(edit owners, index)
      if not visits[member].is_within(visits[head]) { continue }
      blocks[head].looped |= written[head] | written[member]
      blocks[head].counts |= changed[head] | changed[member]
      if member != head {
        owners[member] = head
        arrivals.each_source(member, source => pending.push(source))
      }
    }

    written[head] |= blocks[head].looped
    changed[head] |= blocks[head].counts
  }
}

// Returns each block's visit, and the blocks in the order in which the search left them.
fn search(blocks: [Block]) -> (List<Visit>, List<Int>) {
  var visits = List.filled(blocks.size, Visit {}), finished = List<Int>()
  var path: List<Int> = [0], clock = 1
  visits[0].entered = clock
  while path.last() is some(index) {
    clock += 1

    // Searching the later successor first keeps the ranks close to the order of the code.
    next = unvisited(visits, blocks[index].next) else -1
    successor = max(next, unvisited(visits, blocks[index].target) else -1)
    if successor >= 0 {
      visits[successor].entered = clock
      path.push(successor)
    } else {
      visits[index].left = clock
      finished.push(index)
      _ = path.pop()
    }
  }

  (visits, finished)
}

fn unvisited(visits: [Visit], successor: u32?) -> Int? {
  index = try successor
  if visits[index].entered == 0 { index } else { none }
}

// Returns the head of the outermost loop so far that holds the block, or else the block.
fn outermost(edit owners: [Int], index: Int) -> Int {
  var at = index
  while owners[at] != at {
    owners[at] = owners[owners[at]]
    at = owners[at]
  }

  at
}
