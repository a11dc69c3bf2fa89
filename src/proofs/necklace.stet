// Why the search always finds a way to cut the row, and why its cuts give the share.
part of necklace

// The blocks before `at` are placed. A kind with no split block has just enough room for the rest.
spec fn is_ready(search: Search, at: Int) -> Bool {
  0 <= at <= search.blocks.size
    and search.placements.size == search.blocks.size
    and every kind in 0..=max_lies {
      0 <= search.room[0][kind] <= max_top
        and 0 <= search.room[1][kind] <= max_top
        and (search.has_split[kind]
          or search.room[0][kind] + search.room[1][kind] == count_in(search.blocks[at..], kind))
    }
}

// With cuts to spare, a search needn't split a block until it fits on neither side. After that,
// either side has room for all the rest of its kind.
spec fn is_easy(search: Search, at: Int) -> Bool {
  0 <= at <= search.blocks.size and every kind in 0..=max_lies {
    rest = count_in(search.blocks[at..], kind)
    not search.has_split[kind] or (search.room[0][kind] >= rest and search.room[1][kind] >= rest)
  }
}

// The block fits on this side, or on neither. That's always so of one side or the other.
spec fn can_start(search: Search, at: Int, side: Side) -> Bool {
  Block { size, contradictions: kind } = search.blocks.get(at) else return true
  search.room[side][kind] >= size or search.room[1 - side][kind] < size
}

// How many survivors of a kind one block gives to the share, once the search has succeeded.
spec fn given(search: Search, at: Int, kind: Lies) -> Int {
  block = search.blocks.get(at) else return 0
  placement = search.placements.get(at) else return 0
  if block.contradictions != kind { return 0 }
  if placement.is_split { return 1 + search.room[0][kind] }
  if placement.side == 0 { block.size } else { 0 }
}

spec fn given_from(search: Search, at: Int, kind: Lies) -> Int {
  decreases search.blocks.size - at

  if at >= search.blocks.size { return 0 }
  given(search, at, kind) + given_from(search, at + 1, kind)
}

// The room that's left for a kind is just what its split block still has to place.
spec fn splits_add_up(search: Search, at: Int) -> Bool {
  every i, block in search.blocks {
    if at <= i < search.placements.size and search.placements[i].is_split {
      search.room[0][block.contradictions] + search.room[1][block.contradictions] + 2 == block.size
    }
  }
}

// The blocks from `at` on fill the share's room, apart from what an earlier split block will take.
spec fn has_filled(start: Search, end: Search, at: Int) -> Bool {
  0 <= at <= start.blocks.size and splits_add_up(end, at) and every kind in 0..=max_lies {
    if start.has_split[kind] {
      start.room[0][kind] == given_from(end, at, kind) + end.room[0][kind]
        and start.room[0][kind] + start.room[1][kind]
          == count_in(start.blocks[at..], kind) + end.room[0][kind] + end.room[1][kind]
    } else {
      start.room[0][kind] == given_from(end, at, kind)
    }
  }
}

spec fn first_side(search: Search) -> Int {
  if search.placements.size > 0 { search.placements[0].side } else { 0 }
}

proof fn later_blocks_give_the_same(a: Search, b: Search, at: Int) {
  require a.blocks == b.blocks, a.room == b.room, a.placements.size == b.placements.size, at >= 0
  require every i in at..a.placements.size { a.placements[i] == b.placements[i] }
  decreases a.blocks.size - at
  claim every kind in 0..=max_lies { given_from(a, at, kind) == given_from(b, at, kind) }

  if at < a.blocks.size { later_blocks_give_the_same(a, b, at + 1) }
}

pub proof fn later_cuts_change_nothing(row: [Int], cuts: [Int], more: [Int], side: Int, kind: Int) {
  require cuts.is_prefix_of(more), every i in cuts.size..more.size { more[i] >= row.size }
  decreases row.size
  claim count_on(row, more, side, kind) == count_on(row, cuts, side, kind)

  if row.size > 0 {
    later_cuts_change_nothing(row[..row.size - 1], cuts, more, side, kind)
    prove more == cuts + more[cuts.size..]
    count_join(cuts, more[cuts.size..], cut => cut <= row.size - 1)
  }
}

// Adds the first `size` beads of a block, of which the first `head` stay on the side that the
// leading cuts give.
proof fn block_is_divided(
  row: [Int],
  block: Block,
  size: Int,
  leading: [Int],
  cuts: [Int],
  head: Int,
  side: Int,
  kind: Int,
) {
  require 0 <= size <= block.size, 0 <= head, 0 <= side <= 1
  require every cut in leading { cut <= row.size }
  require if head < block.size { cuts == leading + [row.size + head] } else { cuts == leading }
  decreases size

  spec in_head = min(size, head)
  claim count_on(row + range_list(0, size).map(_ => Int(block.contradictions)), cuts, side, kind)
    == count_on(row, cuts, side, kind)
      + if block.contradictions != kind {
        0
      } else if leading.size % 2 == side {
        in_head
      } else {
        size - in_head
      }

  if size > 0 {
    block_is_divided(row, block, size - 1, leading, cuts, head, side, kind)
    rank = row.size + size - 1
    prove leading.count(cut => cut <= rank) == leading.size
  }
}
