// All that the user has entered. Lists are kept as they were pasted, and everything else is
// worked out from this.
import email { Email }
import json { Json }
import ./corrections { Corrections }
import ./matching { Lookup }
import ./packing { Limit }
import ./pasted { parse }
import ./plan { Plan, should_get_it }
import ./selection { Operation }

pub data StepDraft is Json {
  key id: Int,
  operation: Operation,
  name: Text = "",
  text: Text = "",
  // Whether "Subtract the copied" made it.
  is_from_copied: Bool = false,
}

pub data TeamDraft is Json { key id: Int, name: Text = "", text: Text = "" }

pub type ListId = step(Int) | never_send | team(Int)
pub ListId is Json

// An unreadable piece of a list that the user has ignored, or has given an address for.
pub data Settled is Json { list: ListId, text: Text, address: Email? }

pub data Mailing is Json {
  steps: List<StepDraft> = [],
  never_send: Text = "",
  teams: List<TeamDraft> = [],
  limit: Limit = 50,
  corrections: Corrections = Corrections(),
  trusted_domains: Set<Text> = Set(),
  settled: List<Settled> = [],
  is_example: Bool = false,
}

pub fn Mailing.unused_id(self) -> Int {
  // An edit finds its list by id, so a repeated one would change the wrong list.
  claim every step in @steps { step.id < result }
  claim every team in @teams { team.id < result }

  ids = @steps.map(step => step.id) + @teams.map(team => team.id)
  (ids.max() else 0) + 1
}

pub fn Mailing.add_line(edit self, list: ListId, line: Str) {
  match list {
    :step(id) => for edit step in @steps {
      if step.id == id { append_line(edit step.text, line) }
    }
    :never_send => append_line(edit @never_send, line)
    :team(id) => for edit team in @teams {
      if team.id == id { append_line(edit team.text, line) }
    }
  }
}

fn append_line(edit text: Text, line: Str) {
  joined = if text.is_blank() { line } else { "{text.trim_end()}\n{line}" }

  // If the list ends with "Bo Lee", a semicolon stops lee@firm.com from being taken for Bo's.
  hides_a_name = parse(joined).leftovers.size < parse(text).leftovers.size
  text = if hides_a_name { "{text.trim_end()}\n; {line}" } else { joined }
}

// Adds the step that "Subtract the copied" makes. `copied` is their addresses, written as a list.
pub fn Mailing.subtract_copied(edit self, copied: Str) {
  // Whatever is fixed, now or later, it takes out all of those addresses and no other.
  claim every corrections: Corrections {
    every address: Email {
      should_get_it(Mailing { ..self, corrections }, address)
        == (should_get_it(Mailing { ..old self, corrections }, address)
          and not parse(copied).names.has(address))
    }
  }

  @steps.push(StepDraft {
    id: @unused_id(),
    operation: :subtract,
    name: "Already sent",
    text: copied,
    is_from_copied: true,
  })
}

// A later list may get the same id, so what was settled about this one goes with it.
pub fn Mailing.remove(edit self, list: ListId) {
  @steps.retain(step => list != :step(step.id))
  @teams.retain(team => list != :team(team.id))
  @settled.retain(piece => piece.list != list)
}

// The next mailing starts with blank steps, and keeps what's true of the organization.
pub fn Mailing.next(self) -> Mailing {
  claim is_carried_over(@never_send, result.never_send)
  claim result.teams.size == @teams.size and every at, team in @teams {
    kept = result.teams[at]
    kept.id == team.id and kept.name == team.name and is_carried_over(team.text, kept.text)
  }

  claim identical(result.corrections, @corrections)
  claim result.limit == @limit and identical(result.trusted_domains, @trusted_domains)
  claim every step in result.steps { step.text.is_empty() }
  claim not result.is_example

  var next = Mailing { ..self, is_example: false }
  for step in @steps { next.remove(:step(step.id)) }

  // The steps supplied the addresses that names were matched to.
  lists = Plan.of(self).lists
  keep_matches(:never_send, lists.never_send_lookups, edit next.never_send, edit next.settled)
  for at, team in lists.teams {
    keep_matches(:team(team.id), team.lookups, edit next.teams[at].text, edit next.settled)
  }

  id = @unused_id()
  next.steps = [
    StepDraft { id, operation: :add, name: "Invited" },
    StepDraft { id: id + 1, operation: :subtract, name: "Replied" },
  ]
  next
}

// The text is only added to, and is just as it was if it has no lone names.
pub spec fn is_carried_over(text: Str, later: Str) -> Bool {
  later == text
    or (not parse(text).lone_names.is_empty()
      and (text.is_blank() or later.starts_with(text.trim_end())))
}

// Gives each name that fits just one address that address, as the user could have in Review.
fn keep_matches(list: ListId, lookups: [Lookup], edit text: Text, edit settled: List<Settled>) {
  var lines = List<Text>()
  for lookup in lookups {
    [address] = lookup.fits else continue
    settled.push(Settled { list, text: lookup.lone.text, address })
    lines.push("{address}")
  }

  if not lines.is_empty() { append_line(edit text, lines.join("\n")) }
}
