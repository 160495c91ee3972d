part of gathering

proof fn together_in_either(left: [Group], right: [Group]) {
  claim every a: Email {
    every b: Email {
      are_together(left + right, a, b) == (are_together(left, a, b) or are_together(right, a, b))
    }
  }
}

proof fn together_means_present(groups: [Group]) {
  claim every a: Email {
    every b: Email {
      if are_together(groups, a, b) { appearances(groups, a) > 0 and appearances(groups, b) > 0 }
    }
  }
}

proof fn one_group_is_whole(groups: [Group], team: Set<Email>) {
  require groups.size <= 1 and every member in team { appearances(groups, member) > 0 }
  claim is_whole(groups, team)
}

// Groups that only have people from the circle, once each, have no more people than it does.
proof fn no_larger_than(groups: [Group], circle: Set<Email>) {
  require every address: Email { appearances(groups, address) <= Int(circle.has(address)) }
  claim groups.sum(group => group.size) <= circle.size

  everyone = groups.flat_map(group => group)
  flattening_keeps_counts(groups)

  pigeonhole(everyone, address => address, circle.keys())
}

proof fn flattening_keeps_counts(groups: [Group]) {
  claim groups.flat_map(group => group).size == groups.sum(group => group.size)
  claim every address: Email {
    groups.flat_map(group => group).count_of(address) == appearances(groups, address)
  }
}
