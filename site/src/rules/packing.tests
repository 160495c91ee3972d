import ./helpers { person }

fn packed_sizes(sizes: [Int], limit: Limit) -> List<Int> {
  groups = List.filled_by(sizes.size, at => List.filled_by(sizes[at], n => person(100 * at + n)))
  pack(groups, limit).map(bin => bin.size)
}

expect packed_sizes([], 3) == []
expect packed_sizes([1, 1, 1, 1, 1], 2) == [2, 2, 1]
expect packed_sizes([3, 3, 3], 5) == [3, 3, 3]

// Taken in the order given, these would need three bins.
expect packed_sizes([2, 2, 3, 3], 5) == [5, 5]

// A group that's over the limit is neither cut nor added to.
expect packed_sizes([1, 4, 2, 1], 3) == [4, 3, 1]
