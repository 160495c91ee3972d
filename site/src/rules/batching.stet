// Splits the remaining addresses into batches, keeping teams together.
//
// Everyone starts in a group of their own, and groups are only ever joined. Each team joins the
// groups that its members are in, so teams that share a member end up in one group if they fit.
import email { Email }
import ./gathering { gather, is_inside, is_outside, is_whole, none_straddles, separates_nobody }
import ./packing { Group, Limit, all_fit, appearances, fit_or_are_from, is_tight, pack }

pub spec fn has_each_once(groups: [Group], remaining: Set<Email>) -> Bool {
  every address: Email { appearances(groups, address) == Int(remaining.has(address)) }
}

// Whether these people could be a batch without splitting a team that's small enough for one.
pub spec fn is_possible_batch(circle: Set<Email>, teams: [Set<Email>], limit: Limit) -> Bool {
  circle.size <= limit and every team in teams {
    team.size > limit or is_inside(team, circle) or is_outside(team, circle)
  }
}

// A team is whole if any possible batch could hold it. That only leaves out a team that's larger
// than a batch, and teams whose shared members tie more people together than a batch holds.
pub spec fn keeps_teams(batches: [Group], teams: [Set<Email>], limit: Limit) -> Bool {
  every circle: Set<Email> {
    if is_possible_batch(circle, teams, limit) {
      every team in teams {
        if team.size <= limit and is_inside(team, circle) { is_whole(batches, team) }
      }
    }
  }
}

// Whether these people could be a batch without splitting any of the teams that are now whole.
pub spec fn spares(circle: Set<Email>, batches: [Group], teams: [Set<Email>]) -> Bool {
  every team in teams {
    not is_whole(batches, team) or is_inside(team, circle) or is_outside(team, circle)
  }
}

// A team that fits is split only if every batch that could hold it would split a higher team that's
// whole. It never gives way to a lower team, or to one that's split anyway.
pub spec fn favors_higher_teams(batches: [Group], teams: [Set<Email>], limit: Limit) -> Bool {
  every at, team in teams {
    every circle: Set<Email> {
      if team.size <= limit
          and circle.size <= limit
          and is_inside(team, circle)
          and spares(circle, batches, teams[..at]) {
        is_whole(batches, team)
      }
    }
  }
}

// Whether there's no way to cut the batch in two without splitting a team that's now whole.
pub spec fn is_tied_by_teams(batch: Group, batches: [Group], teams: [Set<Email>]) -> Bool {
  every circle: Set<Email> {
    if spares(circle, batches, teams) {
      every a in batch {
        every b in batch { circle.has(a) == circle.has(b) }
      }
    }
  }
}

pub spec fn stay_within(batches: [Group], teams: [Set<Email>], room: Limit) -> Bool {
  every batch in batches {
    batch.size <= room or is_tied_by_teams(batch, batches, teams)
  }
}

// Each team has only its members who remain. Where two can't both be whole, the earlier one wins.
// A batch is filled only up to `room`, unless keeping a team whole takes more of the limit.
pub fn make_batches(
  remaining: Set<Email>,
  teams: [Set<Email>],
  limit: Limit,
  room: Limit,
) -> List<Group> {
  proved require room <= limit
  proved require every team in teams { is_inside(team, remaining) }
  claim has_each_once(result, remaining)
  claim all_fit(result, limit)
  claim stay_within(result, teams, room)
  claim is_tight(result, room)
  claim keeps_teams(result, teams, limit)
  claim favors_higher_teams(result, teams, limit)

  var groups = gather_small_teams(remaining, teams, limit)
  spec gathered = groups

  // Teams that have to be split go last, where they can't crowd out a team that needn't be.
  for team in teams {
    invariant separates_nobody(gathered, groups)
    invariant fit_or_are_from(groups, room, gathered)

    groups = gather(groups, team, room)
  }

  pack(groups, room)
}

// In the usual case, a team shares nobody, and is split only when it's larger than a batch.
pub proof fn a_separate_team_is_whole(
  batches: [Group],
  teams: [Set<Email>],
  at: Size,
  limit: Limit,
) {
  require keeps_teams(batches, teams, limit) and at < teams.size and teams[at].size <= limit
  require every other in 0..teams.size { other == at or is_outside(teams[other], teams[at]) }
  claim is_whole(batches, teams[at])

  // The team could be a batch by itself.
  prove is_possible_batch(teams[at], teams, limit)
}

// So the highest team that fits is always whole, however many teams below it share its members.
pub proof fn only_a_higher_team_can_split_one(
  batches: [Group],
  teams: [Set<Email>],
  at: Size,
  limit: Limit,
) {
  require favors_higher_teams(batches, teams, limit) and at < teams.size and teams[at].size <= limit
  require every higher in teams[..at] {
    not is_whole(batches, higher) or is_outside(higher, teams[at])
  }

  claim is_whole(batches, teams[at])

  // As a batch by itself, the team would split none of the higher teams that are whole.
  prove spares(teams[at], batches, teams[..at])
}

fn gather_small_teams(remaining: Set<Email>, teams: [Set<Email>], limit: Limit) -> List<Group> {
  proved require every team in teams { is_inside(team, remaining) }
  claim all_fit(result, limit) and has_each_once(result, remaining)
  claim keeps_teams(result, teams, limit)
  claim favors_higher_teams(result, teams, limit)
  claim every circle: Set<Email> {
    if spares(circle, result, teams) { none_straddles(result, circle) }
  }

  var groups = singles(remaining)
  for at, team in teams {
    invariant every circle: Set<Email> {
      if is_possible_batch(circle, teams, limit) { none_straddles(groups, circle) }
    }

    invariant favors_higher_teams(groups, teams[..at], limit)

    // So far, nothing but a whole team has put two people in one group.
    invariant every circle: Set<Email> {
      if spares(circle, groups, teams[..at]) { none_straddles(groups, circle) }
    }

    if team.size <= limit { groups = gather(groups, team, limit, only_if_whole: true) }
  }

  groups
}

fn singles(remaining: Set<Email>) -> List<Group> {
  claim has_each_once(result, remaining)
  claim every group in result { group.size == 1 }

  var groups = List<Group>()
  for address in remaining { groups.push([address]) }
  groups
}
