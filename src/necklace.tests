fn block(size: Int, lies: Int) -> Block { Block { size, contradictions: lies } }

test "a row is cut where the share ends" {
  expect fewest_cuts([block(1_000_000, 0)], [500_000, 0, 0, 0]) == [500_000]
  expect fewest_cuts([block(10, 0), block(10, 1)], [5, 5, 0, 0]) == [5, 15]
  expect fewest_cuts([block(9, 3), block(1, 0), block(9, 3)], [1, 0, 0, 0]) == [9, 10]
}

test "all or nothing takes no cuts" {
  expect fewest_cuts([block(3, 0), block(4, 2)], [3, 0, 4, 0]).is_empty()
  expect fewest_cuts([block(3, 0), block(4, 2)], [0, 0, 0, 0]).is_empty()
  expect fewest_cuts([], [0, 0, 0, 0]).is_empty()
}

// The plain version has a bead for each survivor, and a bit for each bead's side.
fn share_of(beads: [Lies], sides: Int) -> Census {
  var share = [0; 4]
  for at, lies in beads { share[lies] += (sides >> at) & 1 }
  share
}

fn cut_count(beads: [Lies], sides: Int) -> Int {
  var count = 0
  for at in 1..beads.size { count += ((sides >> at) ^ (sides >> (at - 1))) & 1 }
  count
}

type SmallSize = Int where 1 <= it <= 3
type SmallRow = List<(SmallSize, Lies)> where it.size <= 6

test "the cuts give the exact share, and no fewer would" (row: SmallRow, wanted: u32) {
  beads = row.flat_map(((size, lies)) => List.filled(size, lies))
  all_sides = (1 << beads.size) - 1
  share = share_of(beads, Int(wanted) & all_sides)
  cuts = fewest_cuts(row.map(((size, lies)) => block(size, lies)), share)

  var sides = 0
  for cut in cuts { sides ^= all_sides >> cut << cut }
  expect share_of(beads, sides) == share or share_of(beads, sides ^ all_sides) == share
  expect cuts.is_sorted() and cuts.size == cut_count(beads, sides)

  for other in 0..=all_sides {
    if share_of(beads, other) == share { expect cut_count(beads, other) >= cuts.size }
  }
}
