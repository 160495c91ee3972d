// Describes where each team has ended up.
import email { Email }
import ./plan { Plan }

// `size` counts the members who remain, and `batches` has the positions of the batches they're in.
pub data Seating { name: Text, size: Int, batches: List<Int>, is_too_large: Bool }

pub fn seat_teams(plan: Plan) -> List<Seating> {
  claim result.size == plan.teams.size and every at, seating in result {
    members = plan.teams[at]
    seating.name == plan.lists.teams[at].name
      and seating.size == members.size
      and seating.is_too_large == (members.size > plan.limit)
      and every position: Int {
        seating.batches.has(position)
          == (0 <= position < plan.batches.size
            and any address in plan.batches[position] { members.has(address) })
      }
  }

  List.filled_by(plan.teams.size, at => {
    members = plan.teams[at]
    Seating {
      name: plan.lists.teams[at].name,
      size: members.size,
      batches: positions(plan.batches, batch => batch.any(address => members.has(address))),
      is_too_large: members.size > plan.limit,
    }
  })
}

// Whether the team would fit in a batch, but was split because of members that it shares.
pub fn Seating.is_tangled(self) -> Bool { @batches.size > 1 and not @is_too_large }

pub fn Seating.sentence(self) -> Text {
  numbers = @batches.map(at => Text("{at + 1}"))
  last = numbers.last() else return "{@name} has nobody in this mailing."
  if numbers.size == 1 { return "{@name} is together in batch {last}." }
  split = "{@name} is split across batches {numbers[..numbers.size - 1].join(", ")} and {last}"
  if @is_too_large {
    return "{split}, because its {@size} people don’t fit in one."
  }

  "{split}, because it shares people with other teams, and one batch can’t hold them all."
}

pub fn teams_of(plan: Plan, address: Email) -> List<Int> {
  positions(plan.teams, team => team.has(address))
}

// The part of a batch that's from one team, or from none.
pub data Section { team: Int?, people: List<Email> }

// Someone who's in several teams is shown once, under the first.
pub fn sections(plan: Plan, batch: [Email]) -> List<Section> {
  // The people who are shown are the ones who are copied.
  claim every address: Email {
    result.sum(section => section.people.count_of(address)) == batch.count_of(address)
  }

  claim every section in result {
    every address in section.people { section.team == first_team(plan, address) }
  }

  by_team = batch.group_by(address => first_team(plan, address))
  unsorted = by_team.map((team, people) => Section { team, people })
  prove every address: Email {
    unsorted.sum(section => section.people.count_of(address)) == batch.count_of(address)
  } by {
    sum_by_groups(batch, other => first_team(plan, other), by_team, other => Int(other == address))
  }

  unsorted.sorted_by(section => section.team else plan.teams.size)
}

fn first_team(plan: Plan, address: Email) -> Int? {
  claim match result {
    some(at) => plan.teams[at].has(address)
    none => every team in plan.teams { not team.has(address) }
  }

  plan.teams.find_where(team => team.has(address))
}

fn positions<T>(items: [T], is_wanted: fn(T) -> Bool) -> List<Int> {
  List.filled_by(items.size, at => at).filter(at => is_wanted(items[at]))
}
