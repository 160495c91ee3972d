// Starts the next mailing, which has blank steps and keeps what's true of the organization.
//
// The steps supplied the addresses that names were matched to, so those are written into Never send
// and the teams before the steps go. The two differ in what becomes of the name. On Never send, it
// has to go on keeping out anyone new whom it fits, so it's left unsettled. On a team, it stands
// for one person, so it's settled, and a later namesake doesn't take their place.
import email { Email }
import ./list_text { append_line }
import ./lists { Lists, ReadList }
import ./mailing { KeptOut, Mailing, SavedAnswer, StepDraft }
import ./matching { is_matched, is_named }
import ./parser { parse }

pub fn next_mailing(mailing: Mailing) -> Mailing {
  claim is_carried_over(mailing.never_send, result.never_send)

  // Everyone whom a name kept out is written in, and no name there is given an answer.
  claim every address: Email {
    not is_named(mailing, :never_send, parse(mailing.never_send), address)
      or is_written_in(address, mailing.never_send, result.never_send)
  }

  claim every answer in result.answers { answer.list != :never_send or mailing.answers.has(answer) }
  claim result.teams.size == mailing.teams.size and every at, team in mailing.teams {
    kept = result.teams[at]
    kept.id == team.id and kept.name == team.name and is_carried_over(team.text, kept.text)
  }

  claim identical(result.corrections, mailing.corrections)
  claim result.limit == mailing.limit and identical(result.trusted_domains, mailing.trusted_domains)
  claim result.copy_to == mailing.copy_to
  claim every step in result.steps { step.text.is_empty() }
  claim not result.is_example

  var next = Mailing { ..mailing, is_example: false }
  for step in mailing.steps {
    invariant every answer in next.answers { mailing.answers.has(answer) }

    next.remove(:step(step.id))
  }

  lists = Lists.of(mailing)
  blocked = keep_out_matches(lists.never_send, edit next.answers, edit next.kept_out)
  write_in(edit next.never_send, blocked)
  for at, team in lists.teams {
    invariant every answer in next.answers {
      answer.list != :never_send or mailing.answers.has(answer)
    }

    invariant next.teams.size == mailing.teams.size and every place, kept in next.teams {
      earlier = mailing.teams[place]
      kept.id == earlier.id
        and kept.name == earlier.name
        and if place < at {
          is_carried_over(earlier.text, kept.text)
        } else {
          kept.text == earlier.text
        }
    }

    members = settle_matches(team, edit next.answers)
    write_in(edit next.teams[at].text, members)
  }

  id = mailing.unused_id()
  next.steps = [
    StepDraft { id, operation: :add, name: "Invited" },
    StepDraft { id: id + 1, operation: :subtract, name: "Replied" },
  ]
  next
}

// Notes whom each name on Never send keeps out. Returns the addresses to write in, which are those
// that the list doesn't have yet.
fn keep_out_matches(
  list: ReadList,
  edit answers: List<SavedAnswer>,
  edit kept_out: Set<KeptOut>,
) -> List<Email> {
  claim result.is_empty() or not list.lookups.is_empty()
  claim every address: Email {
    not is_matched(address, :never_send, list.lookups)
      or list.pasted.addresses.has(address)
      or result.has(address)
  }

  claim every answer in answers { (old answers).has(answer) }

  for lookup in list.lookups {
    for address in lookup.fits { kept_out.add(KeptOut { name: lookup.lone.text, address }) }
  }

  fitting = Set.of(list.lookups.flat_map(lookup => lookup.fits))
  missing = fitting.filter(address => not list.pasted.addresses.has(address))

  // An answer whose address was deleted would settle its name again, once the address is back.
  answers.retain(
    answer => answer.list != list.id or not (answer.address is some(given) and missing.has(given))
  )
  missing.keys()
}

// Settles each name on a team that fits just one address, as the user could have in Review. Returns
// the addresses to write in, which are one for each name, since Take back takes one out.
fn settle_matches(list: ReadList, edit answers: List<SavedAnswer>) -> List<Email> {
  claim result.is_empty() or not list.lookups.is_empty()
  claim every answer in answers { answer.list == list.id or (old answers).has(answer) }

  var given = List<Email>()
  for lookup in list.lookups {
    [address] = lookup.fits else continue
    answers.push(SavedAnswer { list: list.id, text: lookup.lone.text, address })
    given.push(address)
  }

  given
}

fn write_in(edit text: Text, addresses: [Email]) {
  claim if addresses.is_empty() {
    text == old text
  } else {
    text.ends_with(one_per_line(addresses))
      and ((old text).is_blank() or text.starts_with((old text).trim_end()))
  }

  if not addresses.is_empty() { append_line(edit text, one_per_line(addresses)) }
}

fn one_per_line(addresses: [Email]) -> Text {
  addresses.map(address => Text("{address}")).join("\n")
}

// The text is only added to, and is just as it was if it has no lone names.
pub spec fn is_carried_over(text: Str, later: Str) -> Bool {
  later == text
    or (not parse(text).lone_names.is_empty()
      and (text.is_blank() or later.starts_with(text.trim_end())))
}

pub spec fn is_written_in(address: Email, text: Str, later: Str) -> Bool {
  parse(text).addresses.has(address)
    or any added: List<Email> { added.has(address) and later.ends_with(one_per_line(added)) }
}
