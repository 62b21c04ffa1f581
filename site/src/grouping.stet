// Sorts inks onto as few blocks as possible, given which pairs can't share. This is graph coloring.
// A greedy pass can waste a block, which is days of carving, so the search is exhaustive.

// `clashes[a][b]` says that inks a and b need different blocks.
pub type Clashes = List<List<Bool>> where it.all(row => row.size == it.size)

// `block_of` has each ink's block. They're numbered from 0.
pub data Grouping { block_of: List<Int>, block_count: Size }

// Whether the inks that have been placed so far are on this many blocks, without a clash.
pub spec fn fits(clashes: Clashes, block_of: [Int], block_count: Int) -> Bool {
  block_of.size <= clashes.size and every ink in 0..block_of.size {
    0 <= block_of[ink] < block_count and every earlier in 0..ink {
      if clashes[ink][earlier] { block_of[ink] != block_of[earlier] }
    }
  }
}

pub spec fn solves(clashes: Clashes, block_of: [Int], block_count: Int) -> Bool {
  block_of.size == clashes.size and fits(clashes, block_of, block_count)
}

spec fn begins_with(block_of: [Int], placed: [Int]) -> Bool {
  placed.size <= block_of.size and every ink in 0..placed.size { block_of[ink] == placed[ink] }
}

spec fn is_dead_end(clashes: Clashes, placed: [Int], block_count: Int) -> Bool {
  every rival: List<Int> {
    not (solves(clashes, rival, block_count) and begins_with(rival, placed))
  }
}

pub fn fewest_blocks(clashes: Clashes) -> Grouping {
  claim solves(clashes, result.block_of, result.block_count)
  claim every fewer in 0..result.block_count {
    every rival: List<Int> { not solves(clashes, rival, fewer) }
  }

  for block_count in 0..clashes.size {
    // Every smaller count has been ruled out, so the first answer is the best.
    invariant every fewer in 0..block_count { is_dead_end(clashes, [], fewer) }

    if place_rest(clashes, [], 0, block_count) is some(block_of) {
      return Grouping { block_of, block_count }
    }
  }

  Grouping { block_of: List.filled_by(clashes.size, ink => ink), block_count: clashes.size }
}

// Finds blocks for the remaining inks, when those that are `placed` are on the first `used` blocks.
fn place_rest(clashes: Clashes, placed: [Int], used: Int, block_count: Size) -> List<Int>? {
  proved require fits(clashes, placed, used) and 0 <= used <= block_count
  claim if result is some(block_of) { solves(clashes, block_of, block_count) }
  claim if result is none { is_dead_end(clashes, placed, block_count) }

  if placed.size == clashes.size { return placed }

  // An ink that clashes with nothing, such as a carved one, does as well on one block as another.
  if block_count > 0 and clashes_with_none(clashes, placed.size) {
    prove every rival: List<Int> {
      if solves(clashes, rival, block_count) and begins_with(rival, placed) {
        not is_dead_end(clashes, placed + [0], block_count)
      }
    } by {
      spec moved = with_ink_on_first(rival, placed.size)
      prove solves(clashes, moved, block_count) and begins_with(moved, placed + [0])
    }

    return place_rest(clashes, placed + [0], max(used, 1), block_count)
  }

  // Unused blocks are all alike, so only the first of them is tried.
  for block in 0..min(used + 1, block_count) {
    invariant every rival: List<Int> {
      if solves(clashes, rival, block_count) and begins_with(rival, placed) {
        rival[placed.size] >= block
      }
    }

    if not can_join(clashes[placed.size], placed, block) { continue }
    found = place_rest(clashes, placed + [block], max(used, block + 1), block_count)
    if found is not none { return found }
  }

  // An answer that put this ink on a later block could be renumbered into one that was tried.
  prove every rival: List<Int> {
    if solves(clashes, rival, block_count) and begins_with(rival, placed) { false }
  } by {
    spec renumbered = with_blocks_swapped(rival, used, rival[placed.size])
    prove solves(clashes, renumbered, block_count) and begins_with(renumbered, placed)
  }

  none
}

fn clashes_with_none(clashes: Clashes, ink: Size) -> Bool {
  not clashes[ink].has(true) and clashes.all(row => not row[ink])
}

fn can_join(clashes_with: [Bool], placed: [Int], block: Int) -> Bool {
  require placed.size <= clashes_with.size
  claim result == every ink in 0..placed.size { not (placed[ink] == block and clashes_with[ink]) }

  for ink, its_block in placed {
    if its_block == block and clashes_with[ink] { return false }
  }

  true
}

fn with_blocks_swapped(block_of: [Int], one: Int, other: Int) -> List<Int> {
  block_of.map(block => if block == one { other } else if block == other { one } else { block })
}

fn with_ink_on_first(block_of: [Int], moved: Size) -> List<Int> {
  List.filled_by(block_of.size, ink => if ink == moved { 0 } else { block_of[ink] })
}
