// Why the search always finds a way to cut the row.
part of necklace

// The blocks before `at` are placed. A kind with no split block has just enough room for the rest.
spec fn is_ready(search: Search, at: Int) -> Bool {
  0 <= at <= search.blocks.size
    and search.placements.size == search.blocks.size
    and every lies in 0..=max_lies {
      0 <= search.room[0][lies] <= highest
        and 0 <= search.room[1][lies] <= highest
        and (search.has_split[lies]
          or search.room[0][lies] + search.room[1][lies] == count_in(search.blocks[at..], lies))
    }
}

// With cuts to spare, a search needn't split a block until it fits on neither side. After that,
// either side has room for all the rest of its kind.
spec fn is_easy(search: Search, at: Int) -> Bool {
  0 <= at <= search.blocks.size and every lies in 0..=max_lies {
    rest = count_in(search.blocks[at..], lies)
    not search.has_split[lies] or (search.room[0][lies] >= rest and search.room[1][lies] >= rest)
  }
}

// The block fits on this side, or on neither. That's always so of one side or the other.
spec fn can_start(search: Search, at: Int, side: Side) -> Bool {
  Block { size, lies } = search.blocks.get(at) else return true
  search.room[side][lies] >= size or search.room[1 - side][lies] < size
}
