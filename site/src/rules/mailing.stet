// All that the user has entered. Lists are kept as they were pasted, and everything else is
// worked out from this.
import email { Email }
import json { Json }
import ./answers { is_about }
import ./corrections { Corrections }
import ./list_text { append_line, remove_address }
import ./matching { Lookup, is_matched, is_named }
import ./names { Name }
import ./packing { Limit }
import ./parser { parse }
import ./pasted { LoneName }
import ./plan { Plan }
import ./selection { Operation }
import ./specification { should_get_it, subtracts_exactly }

pub data StepDraft is Json {
  key id: Int,
  operation: Operation,
  name: Text = "",
  text: Text = "",
  // Whether "Subtract the copied" made it.
  is_from_copied: Bool = false,
}

pub data TeamDraft is Json { key id: Int, name: Text = "", text: Text = "" }

pub type ListId = step(Int) | never_send | team(Int)
pub ListId is Json

// What the user said in Review about a piece of a list. With no address, it was Ignore.
pub data SavedAnswer is Json { list: ListId, text: Text, address: Email? }

// An address that a name on the never-send list was keeping out when a new mailing began. Unlike an
// answer, it doesn't settle the name.
pub data KeptOut is Json { name: Text, address: Email }

pub data Mailing {
  steps: List<StepDraft> = [],
  never_send: Text = "",
  teams: List<TeamDraft> = [],
  limit: Limit = 50,
  // What's in "Send a copy to", as it was typed.
  copy_to: Text = "",
  corrections: Corrections = Corrections(),
  trusted_domains: Set<Text> = Set(),
  answers: List<SavedAnswer> = [],
  kept_out: Set<KeptOut> = Set(),
  is_example: Bool = false,
}

// Saved mailings have always called the answers "settled".
pub Mailing is Json { answers as "settled" }

pub fn Mailing.unused_id(self) -> Int {
  // An edit finds its list by id, so a repeated one would change the wrong list.
  claim every step in @steps { step.id < result }
  claim every team in @teams { team.id < result }

  ids = @steps.map(step => step.id) + @teams.map(team => team.id)
  (ids.max() else 0) + 1
}

fn Mailing.change_text(edit self, list: ListId, change: fn(edit Text)) {
  match list {
    :step(id) => for edit step in @steps {
      if step.id == id { change(edit step.text) }
    }
    :never_send => change(edit @never_send)
    :team(id) => for edit team in @teams {
      if team.id == id { change(edit team.text) }
    }
  }
}

pub fn Mailing.add_line(edit self, list: ListId, line: Str) {
  @change_text(list, text => append_line(edit text, line))
}

// Forgets the address that was given for a name, and takes it out of the list again.
pub fn Mailing.take_back(edit self, list: ListId, name: Name, lone: LoneName, address: Email) {
  @answers.retain(
    answer => not (answer.list == list
      and answer.address == address
      and is_about(answer, name, lone))
  )
  @change_text(list, text => remove_address(edit text, address))
}

// Adds the step that "Subtract the copied" makes. `copied` is their addresses, written as a list.
pub fn Mailing.subtract_copied(edit self, copied: Str) {
  // Whatever is fixed, now or later, it takes out all of those addresses.
  claim every corrections: Corrections {
    every address: Email {
      not (should_get_it(Mailing { ..self, corrections }, address)
        and parse(copied).addresses.has(address))
    }
  }

  // It takes out no other, given bare addresses. Names would change what other lists' names fit.
  claim not parse(copied).namings.is_empty() or every corrections: Corrections {
    every address: Email {
      should_get_it(Mailing { ..self, corrections }, address)
        == (should_get_it(Mailing { ..old self, corrections }, address)
          and not parse(copied).addresses.has(address))
    }
  }

  spec earlier = self
  @steps.push(StepDraft {
    id: @unused_id(),
    operation: :subtract,
    name: "Already sent",
    text: copied,
    is_from_copied: true,
  })

  prove every corrections: Corrections {
    every address: Email {
      (before, after) = (Mailing { ..earlier, corrections }, Mailing { ..self, corrections })
      if parse(copied).addresses.has(address) {
        not should_get_it(after, address)
      } else if parse(copied).namings.is_empty() {
        should_get_it(after, address) == should_get_it(before, address)
      }
    }
  } by {
    subtracts_exactly(
      Mailing { ..earlier, corrections },
      Mailing { ..self, corrections },
      @steps[earlier.steps.size],
      address,
    )
  }
}

// A later list may get the same id, so the answers about this one go with it.
pub fn Mailing.remove(edit self, list: ListId) {
  @steps.retain(step => list != :step(step.id))
  @teams.retain(team => list != :team(team.id))
  @answers.retain(answer => answer.list != list)
}

// The next mailing starts with blank steps, and keeps what's true of the organization.
pub fn Mailing.next(self) -> Mailing {
  claim is_carried_over(@never_send, result.never_send)

  // Everyone whom a name kept out is written in, and no name there is given an answer.
  claim every address: Email {
    not is_named(self, :never_send, parse(@never_send), address)
      or is_written_in(address, @never_send, result.never_send)
  }

  claim every answer in result.answers { answer.list != :never_send or @answers.has(answer) }
  claim result.teams.size == @teams.size and every at, team in @teams {
    kept = result.teams[at]
    kept.id == team.id and kept.name == team.name and is_carried_over(team.text, kept.text)
  }

  claim identical(result.corrections, @corrections)
  claim result.limit == @limit and identical(result.trusted_domains, @trusted_domains)
  claim result.copy_to == @copy_to
  claim every step in result.steps { step.text.is_empty() }
  claim not result.is_example

  var next = Mailing { ..self, is_example: false }
  for step in @steps {
    invariant every answer in next.answers { @answers.has(answer) }

    next.remove(:step(step.id))
  }

  // The steps supplied the addresses that names were matched to.
  lists = Plan.of(self).lists
  next.keep_out(lists.never_send.lookups)
  for at, team in lists.teams {
    invariant every answer in next.answers { answer.list != :never_send or @answers.has(answer) }
    invariant next.teams.size == @teams.size and every place, kept in next.teams {
      earlier = @teams[place]
      kept.id == earlier.id
        and kept.name == earlier.name
        and if place < at {
          is_carried_over(earlier.text, kept.text)
        } else {
          kept.text == earlier.text
        }
    }

    keep_matches(team.id, team.lookups, edit next.teams[at].text, edit next.answers)
  }

  id = @unused_id()
  next.steps = [
    StepDraft { id, operation: :add, name: "Invited" },
    StepDraft { id: id + 1, operation: :subtract, name: "Replied" },
  ]
  next
}

// The text is only added to, and is just as it was if it has no lone names.
pub spec fn is_carried_over(text: Str, later: Str) -> Bool {
  later == text
    or (not parse(text).lone_names.is_empty()
      and (text.is_blank() or later.starts_with(text.trim_end())))
}

pub spec fn is_written_in(address: Email, text: Str, later: Str) -> Bool {
  parse(text).addresses.has(address)
    or any added: List<Email> { added.has(address) and later.ends_with(one_per_line(added)) }
}

fn one_per_line(addresses: [Email]) -> Text {
  addresses.map(address => Text("{address}")).join("\n")
}

// Writes into the never-send list each address that its names fit, unless it's there already.
fn Mailing.keep_out(edit self, lookups: [Lookup]) {
  claim identical(self, Mailing {
    ..old self,
    never_send: @never_send,
    answers: @answers,
    kept_out: @kept_out,
  })

  claim @never_send == old @never_send
    or (not lookups.is_empty()
      and ((old @never_send).is_blank() or @never_send.starts_with((old @never_send).trim_end())))
  claim every address: Email {
    not is_matched(address, :never_send, lookups)
      or is_written_in(address, old @never_send, @never_send)
  }

  claim every answer in @answers { (old @answers).has(answer) }

  for lookup in lookups {
    for address in lookup.fits { @kept_out.add(KeptOut { name: lookup.lone.text, address }) }
  }

  written = parse(@never_send).addresses
  fitting = Set.of(lookups.flat_map(lookup => lookup.fits))
  missing = fitting.filter(address => not written.has(address))
  if missing.is_empty() { return }
  append_line(edit @never_send, one_per_line(missing.keys()))

  // An answer whose address was deleted would settle its name again, now that the address is back.
  @answers.retain(
    answer => answer.list != :never_send
      or not (answer.address is some(given) and missing.has(given))
  )
}

// Gives each name that fits just one address that address, as the user could have in Review.
fn keep_matches(list: ListId, lookups: [Lookup], edit text: Text, edit answers: List<SavedAnswer>) {
  claim text == old text
    or (not lookups.is_empty()
      and ((old text).is_blank() or text.starts_with((old text).trim_end())))
  claim every answer in answers { answer.list == list or (old answers).has(answer) }

  var lines = List<Text>()
  for lookup in lookups {
    [address] = lookup.fits else continue
    answers.push(SavedAnswer { list, text: lookup.lone.text, address })
    lines.push("{address}")
  }

  if not lines.is_empty() { append_line(edit text, lines.join("\n")) }
}
