// Brings one team's members together, as far as the limit allows.
//
// In the claims, a circle is any set of people who could share a batch. As long as no group crosses
// its edge, the groups of a team inside it add up to no more than it does, and so can be joined.
import email { Email }
import ./packing { Group, Limit, appearances, are_together, fit_or_are_from, pack }

part gathering_lemmas

pub spec fn is_whole(groups: [Group], team: Set<Email>) -> Bool {
  every a in team {
    every b in team { are_together(groups, a, b) }
  }
}

pub spec fn separates_nobody(earlier: [Group], later: [Group]) -> Bool {
  every a: Email {
    every b: Email {
      if are_together(earlier, a, b) { are_together(later, a, b) }
    }
  }
}

pub spec fn is_inside(team: Set<Email>, circle: Set<Email>) -> Bool {
  every member in team { circle.has(member) }
}

pub spec fn is_outside(team: Set<Email>, circle: Set<Email>) -> Bool {
  every member in team { not circle.has(member) }
}

// Whether each group is all inside the circle, or all outside it.
pub spec fn none_straddles(groups: [Group], circle: Set<Email>) -> Bool {
  every a: Email {
    every b: Email {
      if are_together(groups, a, b) { circle.has(a) == circle.has(b) }
    }
  }
}

// Packs the groups that have a member of the team, and leaves the others alone. With
// `only_if_whole`, nothing changes unless they all fit in one.
pub fn gather(
  groups: [Group],
  team: Set<Email>,
  limit: Limit,
  only_if_whole: Bool = false,
) -> List<Group> {
  proved require every group in groups { group.size >= 1 }
  proved require every address: Email { appearances(groups, address) <= 1 }
  proved require every member in team { appearances(groups, member) == 1 }
  claim fit_or_are_from(result, limit, groups)
  claim every address: Email { appearances(result, address) == appearances(groups, address) }
  claim separates_nobody(groups, result)
  claim every circle: Set<Email> {
    if none_straddles(groups, circle) and (is_inside(team, circle) or is_outside(team, circle)) {
      none_straddles(result, circle)
    }
  }

  claim every circle: Set<Email> {
    if none_straddles(groups, circle) and is_inside(team, circle) and circle.size <= limit {
      is_whole(result, team)
    }
  }

  claim if only_if_whole { is_whole(result, team) or identical(result[..], groups) }

  (touched, others) = divide(groups, team)
  packed = pack(touched, limit)
  proof together_in_either(packed, others)
  proof together_means_present(packed)
  prove every circle: Set<Email> {
    if none_straddles(groups, circle) and is_inside(team, circle) and circle.size <= limit {
      packed.size <= 1 and is_whole(packed, team)
    }
  } by {
    no_larger_than(touched, circle)
    one_group_is_whole(packed, team)
  }

  if only_if_whole and packed.size > 1 { groups.list() } else { packed + others }
}

// Returns the groups that have a member of the team, and then those that don't.
fn divide(groups: [Group], team: Set<Email>) -> (List<Group>, List<Group>) {
  claim every group in result.0 { groups.has(group) }
  claim every group in result.1 { groups.has(group) }
  claim every member in team { appearances(result.1, member) == 0 }
  claim every address: Email {
    appearances(result.0, address) + appearances(result.1, address) == appearances(groups, address)
  }

  claim every address: Email {
    if appearances(result.0, address) > 0 {
      any member in team { are_together(groups, member, address) }
    }
  }

  claim every a: Email {
    every b: Email {
      are_together(groups, a, b) == (are_together(result.0, a, b) or are_together(result.1, a, b))
    }
  }

  var touched = List<Group>(), others = List<Group>()
  for group in groups {
    if group.any(address => team.has(address)) { touched.push(group) } else { others.push(group) }
  }

  (touched, others)
}
