// Why the search always finds a way to cut the row, and why its cuts give the share.
part of necklace

// The blocks before `at` are placed. A kind with no split block has just enough room for the rest.
spec fn is_ready(search: Search, at: Int) -> Bool {
  0 <= at <= search.blocks.size
    and search.placements.size == search.blocks.size
    and every lies in 0..=max_lies {
      0 <= search.room[0][lies] <= max_top
        and 0 <= search.room[1][lies] <= max_top
        and (search.has_split[lies]
          or search.room[0][lies] + search.room[1][lies] == count_in(search.blocks[at..], lies))
    }
}

// With cuts to spare, a search needn't split a block until it fits on neither side. After that,
// either side has room for all the rest of its kind.
spec fn is_easy(search: Search, at: Int) -> Bool {
  0 <= at <= search.blocks.size and every lies in 0..=max_lies {
    rest = count_in(search.blocks[at..], lies)
    not search.has_split[lies] or (search.room[0][lies] >= rest and search.room[1][lies] >= rest)
  }
}

// The block fits on this side, or on neither. That's always so of one side or the other.
spec fn can_start(search: Search, at: Int, side: Side) -> Bool {
  Block { size, contradictions: lies } = search.blocks.get(at) else return true
  search.room[side][lies] >= size or search.room[1 - side][lies] < size
}

// How many survivors of a kind one block gives to the share, once the search has succeeded.
spec fn given(search: Search, at: Int, lies: Lies) -> Int {
  block = search.blocks.get(at) else return 0
  placement = search.placements.get(at) else return 0
  if block.contradictions != lies { return 0 }
  if placement.is_split { return 1 + search.room[0][lies] }
  if placement.side == 0 { block.size } else { 0 }
}

spec fn given_from(search: Search, at: Int, lies: Lies) -> Int {
  decreases search.blocks.size - at

  if at >= search.blocks.size { return 0 }
  given(search, at, lies) + given_from(search, at + 1, lies)
}

// The room that's left for a kind is just what its split block still has to place.
spec fn splits_add_up(search: Search, at: Int) -> Bool {
  every i, block in search.blocks {
    if at <= i < search.placements.size and search.placements[i].is_split {
      search.room[0][block.contradictions] + search.room[1][block.contradictions] + 2 == block.size
    }
  }
}

// The blocks from `at` on fill the share's room, apart from what an earlier split block will take.
spec fn has_filled(start: Search, end: Search, at: Int) -> Bool {
  0 <= at <= start.blocks.size and splits_add_up(end, at) and every lies in 0..=max_lies {
    if start.has_split[lies] {
      start.room[0][lies] == given_from(end, at, lies) + end.room[0][lies]
        and start.room[0][lies] + start.room[1][lies]
          == count_in(start.blocks[at..], lies) + end.room[0][lies] + end.room[1][lies]
    } else {
      start.room[0][lies] == given_from(end, at, lies)
    }
  }
}

spec fn first_side(search: Search) -> Int {
  if search.placements.size > 0 { search.placements[0].side } else { 0 }
}

proof fn later_blocks_give_the_same(a: Search, b: Search, at: Int) {
  require a.blocks == b.blocks, a.room == b.room, a.placements.size == b.placements.size, at >= 0
  require every i in at..a.placements.size { a.placements[i] == b.placements[i] }
  decreases a.blocks.size - at
  claim every lies in 0..=max_lies { given_from(a, at, lies) == given_from(b, at, lies) }

  if at < a.blocks.size { later_blocks_give_the_same(a, b, at + 1) }
}

pub proof fn later_cuts_change_nothing(row: [Int], cuts: [Int], more: [Int], side: Int, lies: Int) {
  require cuts.is_prefix_of(more), every i in cuts.size..more.size { more[i] >= row.size }
  decreases row.size
  claim count_on(row, more, side, lies) == count_on(row, cuts, side, lies)

  if row.size > 0 {
    later_cuts_change_nothing(row[..row.size - 1], cuts, more, side, lies)
    prove more == cuts + more[cuts.size..]
    count_join(cuts, more[cuts.size..], cut => cut <= row.size - 1)
  }
}

// Adds the first `size` beads of a block, of which the first `head` stay on the side that the
// leading cuts give.
proof fn block_is_divided(
  row: [Int],
  block: Block,
  size: Int,
  leading: [Int],
  cuts: [Int],
  head: Int,
  side: Int,
  lies: Int,
) {
  require 0 <= size <= block.size, 0 <= head, 0 <= side <= 1
  require every cut in leading { cut <= row.size }
  require if head < block.size { cuts == leading + [row.size + head] } else { cuts == leading }
  decreases size

  spec in_head = min(size, head)
  claim count_on(row + range_list(0, size).map(_ => Int(block.contradictions)), cuts, side, lies)
    == count_on(row, cuts, side, lies)
      + if block.contradictions != lies {
        0
      } else if leading.size % 2 == side {
        in_head
      } else {
        size - in_head
      }

  if size > 0 {
    block_is_divided(row, block, size - 1, leading, cuts, head, side, lies)
    rank = row.size + size - 1
    prove leading.count(cut => cut <= rank) == leading.size
  }
}
