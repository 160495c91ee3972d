// Says what comes of the answers that were given in Review. An address settles a name, and Ignore
// only stops Review asking.
import email { Email }
import ./mailing { ListId, SavedAnswer }
import ./names { Name, read_name }
import ./pasted { LoneName, Pasted }

// Whether the answer is about this list, and still stands. Pasting the list afresh loses an address
// that was given, and then the question is open again.
pub fn stands_on(answer: SavedAnswer, list: ListId, pasted: Pasted) -> Bool {
  is_lost = answer.address is some(given) and not pasted.addresses.has(given)
  answer.list == list and not is_lost
}

// The address that settles a name is written in its list.
pub type NameStatus = open | ignored | settled(Email)

// The answers that stand on one list, by name.
pub type NameAnswers { given: Map<Name, Email>, ignored: Set<Name> }

pub fn NameAnswers.new(answers: [SavedAnswer], list: ListId, pasted: Pasted) -> NameAnswers {
  claim every name: Name {
    every lone: LoneName {
      (result.status_of(name, lone) is :settled(_)) == is_settled(answers, list, pasted, name, lone)
    }
  }

  var given = Map<Name, Email>(), ignored = Set<Name>()
  for answer in answers {
    if not stands_on(answer, list, pasted) { continue }
    match answer.address {
      some(address) => given[read_name(answer.text)] = address
      none => ignored.add(read_name(answer.text))
    }
  }

  prove every name: Name {
    given.has(name) == was_given_address(answers, list, pasted, name)
  }

  NameAnswers { given, ignored }
}

// An earlier version may have saved the answer under the name's `former` spelling. Only this file
// reads that.
pub fn NameAnswers.status_of(self, name: Name, lone: LoneName) -> NameStatus {
  if @given.get(name) is some(address) { return :settled(address) }
  if @given.get(lone.former) is some(address) { return :settled(address) }
  if @ignored.has(name) or @ignored.has(lone.former) { :ignored } else { :open }
}

pub fn is_about(answer: SavedAnswer, name: Name, lone: LoneName) -> Bool {
  saved_under = read_name(answer.text)
  saved_under == name or saved_under == lone.former
}

pub spec fn is_settled(
  answers: [SavedAnswer],
  list: ListId,
  pasted: Pasted,
  name: Name,
  lone: LoneName,
) -> Bool {
  was_given_address(answers, list, pasted, name)
    or was_given_address(answers, list, pasted, lone.former)
}

// Whether the user gave an address for the name on this list, and it's still written there.
pub spec fn was_given_address(
  answers: [SavedAnswer],
  list: ListId,
  pasted: Pasted,
  name: Name,
) -> Bool {
  any answer in answers {
    answer.list == list
      and answer.address is some(given)
      and pasted.addresses.has(given)
      and read_name(answer.text) == name
  }
}
