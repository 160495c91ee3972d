import ./helpers { Somebody, people, person }

type SmallLimit = Int where 1 <= it <= 7

fn batches_of(count: Int, teams: [List<Int>], limit: Limit, spare: Int = 0) -> List<Group> {
  everyone = people(List.filled_by(count, n => n))
  make_batches(everyone, teams.map(team => people(team)), limit, max(limit - spare, 1))
}

// Returns the number of batches that these people are spread over.
fn spread(batches: [Group], team: [Int]) -> Int {
  batches.count(batch => team.any(number => batch.has(person(number))))
}

expect batches_of(0, [[]], 5) == []

test "people with no team fill the gaps that teams leave" {
  batches = batches_of(10, [[0, 2, 4], [5, 7, 8, 9]], 5)
  expect batches.map(batch => batch.size) == [5, 5]
  expect spread(batches, [0, 2, 4]) == 1 and spread(batches, [5, 7, 8, 9]) == 1
}

test "a team is kept whole even if that takes another batch" {
  expect batches_of(6, [[0, 1], [2, 3], [4, 5]], 3).map(batch => batch.size) == [2, 2, 2]
}

test "a team of exactly the limit is whole, and one larger is split in two" {
  expect spread(batches_of(9, [[1, 3, 5, 7]], 4), [1, 3, 5, 7]) == 1
  expect spread(batches_of(9, [[1, 3, 5, 7]], 3), [1, 3, 5, 7]) == 2
}

test "teams that share a member go in the same batch" {
  expect spread(batches_of(10, [[0, 4], [8, 9], [4, 8]], 4), [0, 4, 8, 9]) == 1
}

test "if teams that share a member can't both be whole, the first is" {
  batches = batches_of(5, [[2, 3, 4], [0, 1, 2]], 3)
  expect spread(batches, [2, 3, 4]) == 1 and spread(batches, [0, 1]) == 1
}

test "a team that has to be split doesn't split the next one too" {
  batches = batches_of(7, [[0, 1, 2], [2, 3, 4], [4, 5, 6]], 3)
  expect spread(batches, [0, 1, 2]) == 1 and spread(batches, [4, 5, 6]) == 1
}

test "a department that's too large doesn't split the teams inside it" {
  batches = batches_of(6, [[0, 1, 2, 3, 4, 5], [0, 5], [2, 3]], 3)
  expect spread(batches, [0, 5]) == 1 and spread(batches, [2, 3]) == 1 and batches.size == 2
}

test "a spare place is left in each batch, but no team is split for it" {
  expect batches_of(9, [], 4, spare: 1).map(batch => batch.size) == [3, 3, 3]
  batches = batches_of(9, [[1, 3, 5, 7]], 4, spare: 1)
  expect batches.map(batch => batch.size) == [4, 3, 2] and spread(batches, [1, 3, 5, 7]) == 1
}

test "teams that share a member take the spare place if they need it to be whole" {
  batches = batches_of(10, [[0, 4, 5], [5, 8, 9]], 5, spare: 1)
  expect batches.map(batch => batch.size) == [5, 4, 1] and spread(batches, [0, 4, 5, 8, 9]) == 1
}

test "of teams that share nobody, only one that's exactly the limit takes the spare place" (
  team_of: List<SmallLimit>,
  room: SmallLimit,
) {
  limit = room + 1
  everyone = List.filled_by(team_of.size, n => n)
  teams = List.filled_by(4, team => everyone.filter(n => team_of[n] == team))
  batches = batches_of(everyone.size, teams, limit, spare: 1)
  expect batches.count(batch => batch.size > room) == teams.count(team => team.size == limit)
  for team in teams {
    expect spread(batches, team) == if team.size == limit { 1 } else { team.size.ceil_div(room) }
  }
}

test "a team that shares nobody is in as few batches as can hold it" (
  team_of: List<SmallLimit>,
  limit: SmallLimit,
) {
  everyone = List.filled_by(team_of.size, n => n)
  teams = List.filled_by(4, team => everyone.filter(n => team_of[n] == team))
  batches = batches_of(everyone.size, teams, limit)
  for team in teams { expect spread(batches, team) == team.size.ceil_div(limit) }
}

test "everyone is in one batch, however the teams overlap" (
  teams: List<List<Somebody>>,
  limit: SmallLimit,
) {
  batches = batches_of(12, teams.map(team => team.map(n => Int(n))), limit, spare: each(0, 1))
  expect batches.all(batch => batch.size <= limit) and batches.flatten().size == 12
  for number in 0..12 { expect spread(batches, [number]) == 1 }
}

// Whether all of these teams could be whole at once, as they can unless shared members tie too many
// people together.
fn could_all_be_whole(teams: [Set<Int>], limit: Limit) -> Bool {
  teams.all(team => {
    var tied = copy team
    for _ in teams {
      for other in teams {
        if tied.has_any(other) { tied.add_all(other) }
      }
    }

    tied.size <= limit
  })
}

type SmallTeam = List<Somebody> where it.size <= 4
type FewTeams = List<SmallTeam> where it.size <= 8

test "from the top down, each team is whole if it can be along with those above it" (
  teams: FewTeams,
  limit: SmallLimit,
) {
  numbers = teams.map(team => team.map(n => Int(n)))
  batches = batches_of(12, numbers, limit, spare: each(0, 1))
  var whole = List<Set<Int>>()
  for team in numbers {
    can_be_whole = could_all_be_whole(whole + [Set.of(team)], limit)
    expect (spread(batches, team) <= 1) == can_be_whole
    if can_be_whole { whole.push(Set.of(team)) }
  }
}
