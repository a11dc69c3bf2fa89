// Divides a row of survivors in two with as few cuts as possible.
//
// A survivor's kind is how many answers it contradicts. The weights say how many survivors of each
// kind to ask about, but not which. That's the problem of splitting a necklace between two thieves,
// who take alternate pieces and each want a given number of beads of each color. Fewer cuts mean
// fewer ranges for the player to read.
part proofs/necklace

import ./question { Number, max_top }
import ./rules { Lies, max_lies }
import ./weights { Census }

// Consecutive survivors of one kind.
pub data Block { size: Number, contradictions: Lies }

// Side 0 gets the share, and side 1 gets the rest.
type Side = Int where 0 <= it <= 1

// Where a block's first survivor goes, and whether the block changes sides partway through.
data Placement { side: Side, is_split: Bool }

// One split block of each kind is enough: given two, their cuts could slide in step until one
// reached the edge of its block. So the search only picks which block to split. It puts one of that
// block's survivors on each side, and the rest fill whatever room is left at the end.
type Search {
  blocks: [Block],
  room: [Census; 2],
  has_split: [Bool; max_lies + 1],
  placements: List<Placement>,
}

pub spec fn size_of(blocks: [Block]) -> Int { blocks.sum(block => Int(block.size)) }

// How many of the survivors are of this kind.
pub spec fn count_in(blocks: [Block], kind: Int) -> Int {
  claim 0 <= result <= size_of(blocks)

  blocks.sum(block => if block.contradictions == kind { Int(block.size) } else { 0 })
}

// The kind of each survivor in the row.
pub spec fn beads(blocks: [Block]) -> [Int] {
  claim result.size == size_of(blocks)

  last = blocks.last() else return []
  beads(blocks[..blocks.size - 1]) + range_list(0, last.size).map(_ => Int(last.contradictions))
}

// This is 0 for a bead in the first piece, the third and so on, and 1 for the others.
pub spec fn side_of(cuts: [Int], rank: Int) -> Int { cuts.count(cut => cut <= rank) % 2 }

// How many beads of this kind the cuts leave on this side.
pub spec fn count_on(row: [Int], cuts: [Int], side: Int, kind: Int) -> Int {
  if row.size == 0 { return 0 }
  rank = row.size - 1
  count_on(row[..rank], cuts, side, kind) + Int(row[rank] == kind and side_of(cuts, rank) == side)
}

pub spec fn gives(blocks: [Block], cuts: [Int], side: Int, share: Census) -> Bool {
  every kind in 0..=max_lies { count_on(beads(blocks), cuts, side, kind) == share[kind] }
}

// The cuts are in order, and leave no piece empty.
pub spec fn are_inside(cuts: [Int], size: Int) -> Bool {
  every j, cut in cuts {
    0 < cut < size and every i in 0..j { cuts[i] < cut }
  }
}

pub fn census_of(blocks: [Block]) -> Census {
  proved require size_of(blocks) <= max_top
  claim every kind in 0..=max_lies { result[kind] == count_in(blocks, kind) }
  claim never panics

  var census = [0; max_lies + 1]
  for block in blocks { census[block.contradictions] += block.size }
  census
}

// Returns the number of survivors before each cut, in order. Either the odd pieces or the even ones
// add up to the share.
pub fn fewest_cuts(blocks: [Block], share: Census) -> List<Int> {
  proved require size_of(blocks) <= max_top
  proved require every kind in 0..=max_lies { 0 <= share[kind] <= count_in(blocks, kind) }
  claim are_inside(result, size_of(blocks))
  claim gives(blocks, result, 0, share) or gives(blocks, result, 1, share)
  claim never panics except ["deep recursion"]
  claim terminates

  var rest = census_of(blocks)
  for kind, count in share {
    invariant every k in 0..=max_lies {
      rest[k] == count_in(blocks, k) - if k < kind { share[k] } else { 0 }
    }

    if not (0 <= count <= rest[kind]) { panic("a share has to be a part of the row") }
    rest[kind] -= count
  }

  var search = Search {
    blocks,
    room: [share, rest],
    has_split: [false; max_lies + 1],
    placements: List.filled(blocks.size, Placement { side: 0, is_split: false }),
  }

  spec start = search

  // Two cuts for each block allow any division at all.
  for cuts in 0..2 * blocks.size + 1 {
    invariant search.room == start.room and search.has_split == start.has_split
    invariant cuts <= 2 * blocks.size

    if search.place(0, 0, cuts) or search.place(0, 1, cuts) { return search.cuts() }
  }

  panic("there's always a way to cut the row")
}

// Tries to place the blocks from `at` on, with the first of them starting on the given side. If it
// can't, it leaves the room as it was.
fn Search.place(edit self, at: Int, side: Side, cuts_left: Int) -> Bool {
  proved require is_ready(self, at) and 0 <= cuts_left
  decreases @blocks.size - at
  claim @blocks == old @blocks and @placements.size == old @placements.size
  claim if not result { @room == old @room and @has_split == old @has_split }
  claim if result {
    is_ready(self, @blocks.size) and has_filled(old self, self, at)
  }

  claim if cuts_left >= 2 * (@blocks.size - at)
      and is_easy(old self, at)
      and can_start(old self, at, side) {
    result
  }

  claim never panics except ["deep recursion"]
  claim terminates

  Block { size, contradictions: kind } = @blocks.get(at) else return true
  other = 1 - side
  prove every k in 0..=max_lies {
    count_in(@blocks[at..], k) == count_in(@blocks[at + 1..], k) + if k == kind { size } else { 0 }
  }

  if @room[side][kind] >= size {
    @room[side][kind] -= size
    if @place_next(at, side, cuts_left) {
      spec placed = self
      @placements[at] = Placement { side, is_split: false }
      proof later_blocks_give_the_same(placed, self, at + 1)
      return true
    }

    @room[side][kind] += size
  }

  can_split = cuts_left > 0 and size > 1 and not @has_split[kind]
  if can_split and @room[0][kind] > 0 and @room[1][kind] > 0 {
    @room[0][kind] -= 1
    @room[1][kind] -= 1
    @has_split[kind] = true
    if @place_next(at, other, cuts_left - 1) {
      spec placed = self
      @placements[at] = Placement { side, is_split: true }
      proof later_blocks_give_the_same(placed, self, at + 1)
      return true
    }

    @room[0][kind] += 1
    @room[1][kind] += 1
    @has_split[kind] = false
  }

  false
}

// Goes on from a block that ended on the given side, with or without a cut after it.
inline fn Search.place_next(edit self, at: Int, side: Side, cuts_left: Int) -> Bool {
  @place(at + 1, side, cuts_left) or (cuts_left > 0 and @place(at + 1, 1 - side, cuts_left - 1))
}

// Reads the cuts from a search that has succeeded.
fn Search.cuts(self) -> List<Int> {
  proved require is_ready(self, @blocks.size) and splits_add_up(self, 0)
  proved require size_of(@blocks) <= max_top
  claim are_inside(result, size_of(@blocks))
  claim every kind in 0..=max_lies {
    count_on(beads(@blocks), result, first_side(self), kind) == given_from(self, 0, kind)
  }

  claim never panics

  var cuts = List<Int>(), before = 0, last_side: Side = 0
  for at, block in @blocks {
    invariant before == size_of(@blocks[..at]) and are_inside(cuts, before)
    invariant if at > 0 {
      before > 0 and (cuts.size + first_side(self)) % 2 == last_side
    }

    invariant every kind in 0..=max_lies {
      count_on(beads(@blocks[..at]), cuts, first_side(self), kind) + given_from(self, at, kind)
        == given_from(self, 0, kind)
    }

    spec earlier = cuts
    Placement { side, is_split } = @placements[at]
    if at > 0 and side != last_side { cuts.push(before) }
    spec leading = cuts
    if is_split { cuts.push(before + 1 + @room[side][block.contradictions]) }
    spec head = if is_split { 1 + @room[side][block.contradictions] } else { Int(block.size) }
    prove every kind in 0..=max_lies {
      count_on(beads(@blocks[..at + 1]), cuts, first_side(self), kind)
        == count_on(beads(@blocks[..at]), earlier, first_side(self), kind) + given(self, at, kind)
    } by {
      later_cuts_change_nothing(beads(@blocks[..at]), earlier, cuts, first_side(self), kind)
      block_is_divided(
        beads(@blocks[..at]),
        block,
        block.size,
        leading,
        cuts,
        head,
        first_side(self),
        kind,
      )
    }

    last_side = if is_split { 1 - side } else { side }
    before += block.size
  }

  cuts
}
