// All that the user has entered. Lists are kept as they were pasted, and everything else is
// worked out from this.
import email { Email }
import json { Json }
import ./corrections { Corrections }
import ./list_text { append_line, remove_address }
import ./matching { Lookup, is_matched, is_named }
import ./names { Name, read_name }
import ./packing { Limit }
import ./parser { parse }
import ./plan { Plan, should_get_it, subtracts_exactly }
import ./selection { Operation }

pub data StepDraft is Json {
  key id: Int,
  operation: Operation,
  name: Text = "",
  text: Text = "",
  // Whether "Subtract the copied" made it.
  is_from_copied: Bool = false,
}

pub data TeamDraft is Json { key id: Int, name: Text = "", text: Text = "" }

pub type ListId = step(Int) | never_send | team(Int)
pub ListId is Json

// An unreadable piece of a list that the user has ignored, or has given an address for.
pub data Settled is Json { list: ListId, text: Text, address: Email? }

// An address that a name on the never-send list was keeping out when a new mailing began. Unlike an
// answer, it doesn't settle the name.
pub data KeptOut is Json { name: Text, address: Email }

pub data Mailing is Json {
  steps: List<StepDraft> = [],
  never_send: Text = "",
  teams: List<TeamDraft> = [],
  limit: Limit = 50,
  // What's in "Send a copy to", as it was typed.
  copy_to: Text = "",
  corrections: Corrections = Corrections(),
  trusted_domains: Set<Text> = Set(),
  settled: List<Settled> = [],
  kept_out: Set<KeptOut> = Set(),
  is_example: Bool = false,
}

pub fn Mailing.unused_id(self) -> Int {
  // An edit finds its list by id, so a repeated one would change the wrong list.
  claim every step in @steps { step.id < result }
  claim every team in @teams { team.id < result }

  ids = @steps.map(step => step.id) + @teams.map(team => team.id)
  (ids.max() else 0) + 1
}

fn Mailing.change_text(edit self, list: ListId, change: fn(edit Text)) {
  match list {
    :step(id) => for edit step in @steps {
      if step.id == id { change(edit step.text) }
    }
    :never_send => change(edit @never_send)
    :team(id) => for edit team in @teams {
      if team.id == id { change(edit team.text) }
    }
  }
}

pub fn Mailing.add_line(edit self, list: ListId, line: Str) {
  @change_text(list, text => append_line(edit text, line))
}

// Forgets the address that was given for a name, and takes it out of the list again. `names` are
// those that the answer may have been saved under.
pub fn Mailing.take_back(edit self, list: ListId, names: [Name], address: Email) {
  @settled.retain(
    piece => piece.list != list or piece.address != address or not names.has(read_name(piece.text))
  )
  @change_text(list, text => remove_address(edit text, address))
}

// Adds the step that "Subtract the copied" makes. `copied` is their addresses, written as a list.
pub fn Mailing.subtract_copied(edit self, copied: Str) {
  // Whatever is fixed, now or later, it takes out all of those addresses.
  claim every corrections: Corrections {
    every address: Email {
      not (should_get_it(Mailing { ..self, corrections }, address)
        and parse(copied).addresses.has(address))
    }
  }

  // It takes out no other, given bare addresses. Names would change what other lists' names fit.
  claim not parse(copied).namings.is_empty() or every corrections: Corrections {
    every address: Email {
      should_get_it(Mailing { ..self, corrections }, address)
        == (should_get_it(Mailing { ..old self, corrections }, address)
          and not parse(copied).addresses.has(address))
    }
  }

  spec earlier = self
  @steps.push(StepDraft {
    id: @unused_id(),
    operation: :subtract,
    name: "Already sent",
    text: copied,
    is_from_copied: true,
  })

  prove every corrections: Corrections {
    every address: Email {
      (before, after) = (Mailing { ..earlier, corrections }, Mailing { ..self, corrections })
      if parse(copied).addresses.has(address) {
        not should_get_it(after, address)
      } else if parse(copied).namings.is_empty() {
        should_get_it(after, address) == should_get_it(before, address)
      }
    }
  } by {
    subtracts_exactly(
      Mailing { ..earlier, corrections },
      Mailing { ..self, corrections },
      @steps[earlier.steps.size],
      address,
    )
  }
}

// A later list may get the same id, so what was settled about this one goes with it.
pub fn Mailing.remove(edit self, list: ListId) {
  @steps.retain(step => list != :step(step.id))
  @teams.retain(team => list != :team(team.id))
  @settled.retain(piece => piece.list != list)
}

// The next mailing starts with blank steps, and keeps what's true of the organization.
pub fn Mailing.next(self) -> Mailing {
  claim is_carried_over(@never_send, result.never_send)

  // Everyone whom a name kept out is written in, and no name there is given an answer.
  claim every address: Email {
    not is_named(self, :never_send, parse(@never_send), address)
      or is_written_in(address, @never_send, result.never_send)
  }

  claim every piece in result.settled { piece.list != :never_send or @settled.has(piece) }
  claim result.teams.size == @teams.size and every at, team in @teams {
    kept = result.teams[at]
    kept.id == team.id and kept.name == team.name and is_carried_over(team.text, kept.text)
  }

  claim identical(result.corrections, @corrections)
  claim result.limit == @limit and identical(result.trusted_domains, @trusted_domains)
  claim result.copy_to == @copy_to
  claim every step in result.steps { step.text.is_empty() }
  claim not result.is_example

  var next = Mailing { ..self, is_example: false }
  for step in @steps {
    invariant every piece in next.settled { @settled.has(piece) }

    next.remove(:step(step.id))
  }

  // The steps supplied the addresses that names were matched to.
  lists = Plan.of(self).lists
  next.keep_out(lists.never_send_lookups)
  for at, team in lists.teams {
    invariant every piece in next.settled { piece.list != :never_send or @settled.has(piece) }
    invariant next.teams.size == @teams.size and every place, kept in next.teams {
      earlier = @teams[place]
      kept.id == earlier.id
        and kept.name == earlier.name
        and if place < at {
          is_carried_over(earlier.text, kept.text)
        } else {
          kept.text == earlier.text
        }
    }

    keep_matches(:team(team.id), team.lookups, edit next.teams[at].text, edit next.settled)
  }

  id = @unused_id()
  next.steps = [
    StepDraft { id, operation: :add, name: "Invited" },
    StepDraft { id: id + 1, operation: :subtract, name: "Replied" },
  ]
  next
}

// The text is only added to, and is just as it was if it has no lone names.
pub spec fn is_carried_over(text: Str, later: Str) -> Bool {
  later == text
    or (not parse(text).lone_names.is_empty()
      and (text.is_blank() or later.starts_with(text.trim_end())))
}

pub spec fn is_written_in(address: Email, text: Str, later: Str) -> Bool {
  parse(text).addresses.has(address)
    or any added: List<Email> { added.has(address) and later.ends_with(one_per_line(added)) }
}

fn one_per_line(addresses: [Email]) -> Text {
  addresses.map(address => Text("{address}")).join("\n")
}

// Writes into the never-send list each address that its names fit, unless it's there already.
fn Mailing.keep_out(edit self, lookups: [Lookup]) {
  claim identical(self, Mailing {
    ..old self,
    never_send: @never_send,
    settled: @settled,
    kept_out: @kept_out,
  })

  claim @never_send == old @never_send
    or (not lookups.is_empty()
      and ((old @never_send).is_blank() or @never_send.starts_with((old @never_send).trim_end())))
  claim every address: Email {
    not is_matched(address, :never_send, lookups)
      or is_written_in(address, old @never_send, @never_send)
  }

  claim every piece in @settled { (old @settled).has(piece) }

  for lookup in lookups {
    for address in lookup.fits { @kept_out.add(KeptOut { name: lookup.lone.text, address }) }
  }

  written = parse(@never_send).addresses
  fitting = Set.of(lookups.flat_map(lookup => lookup.fits))
  missing = fitting.filter(address => not written.has(address))
  if missing.is_empty() { return }
  append_line(edit @never_send, one_per_line(missing.keys()))

  // An answer whose address was deleted would settle its name again, now that the address is back.
  @settled.retain(
    piece => piece.list != :never_send or not (piece.address is some(given) and missing.has(given))
  )
}

// Gives each name that fits just one address that address, as the user could have in Review.
fn keep_matches(list: ListId, lookups: [Lookup], edit text: Text, edit settled: List<Settled>) {
  claim text == old text
    or (not lookups.is_empty()
      and ((old text).is_blank() or text.starts_with((old text).trim_end())))
  claim every piece in settled { piece.list == list or (old settled).has(piece) }

  var lines = List<Text>()
  for lookup in lookups {
    [address] = lookup.fits else continue
    settled.push(Settled { list, text: lookup.lone.text, address })
    lines.push("{address}")
  }

  if not lines.is_empty() { append_line(edit text, lines.join("\n")) }
}
