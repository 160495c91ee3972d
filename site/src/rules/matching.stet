// Looks up the names that came with no address.
import email { Email }
import ./answers { NameAnswers, NameStatus, is_settled }
import ./corrections { Corrections }
import ./mailing { ListId, Mailing, SavedAnswer }
import ./names { Name }
import ./parser { parse }
import ./pasted { LoneName, Naming, Pasted }

// What was found for a lone name. Nothing `fits` one that's settled.
pub data Lookup { name: Name, lone: LoneName, status: NameStatus, fits: List<Email> }

// Nobody is picked from several. But on the never-send list it's safe to take them all.
pub fn Lookup.stands_for(self, list: ListId) -> [Email] {
  if @fits.size == 1 or list == :never_send { @fits } else { [] }
}

// Whether some name stands for the address.
pub spec fn is_matched(address: Email, list: ListId, lookups: [Lookup]) -> Bool {
  any lookup in lookups { lookup.stands_for(list).has(address) }
}

// Whether a lone name on the list stands for this address. One that's been settled doesn't, as the
// address that was given for it is written in the list.
pub spec fn is_named(mailing: Mailing, list: ListId, pasted: Pasted, address: Email) -> Bool {
  opaque

  claim if result { not mailing.corrections.fixes.has(address) }

  any name, lone in pasted.lone_names {
    not is_settled(mailing.answers, list, pasted, name, lone)
      and if list == :never_send {
        fits(mailing, name, address)
      } else {
        is_only_fit(mailing, name, address)
      }
  }
}

// Whether the address came with the name on any step, on any team or on the never-send list.
pub spec fn fits(mailing: Mailing, name: Name, address: Email) -> Bool {
  opaque

  claim if result { not mailing.corrections.fixes.has(address) }

  any naming: Naming {
    is_on_a_list(mailing, naming)
      and name.fits(naming.name)
      and mailing.corrections.apply(naming.address) == address
  }
}

pub spec fn is_on_a_list(mailing: Mailing, naming: Naming) -> Bool {
  opaque

  parse(mailing.never_send).namings.has(naming)
    or any step in mailing.steps { parse(step.text).namings.has(naming) }
    or any team in mailing.teams { parse(team.text).namings.has(naming) }
}

pub spec fn is_only_fit(mailing: Mailing, name: Name, address: Email) -> Bool {
  fits(mailing, name, address)
    and every other: Email { other == address or not fits(mailing, name, other) }
}

// Whether the address, or a typo for it, came with a name that this one fits.
pub spec fn came_with(
  namings: [Naming],
  corrections: Corrections,
  name: Name,
  address: Email,
) -> Bool {
  any naming in namings {
    name.fits(naming.name) and corrections.apply(naming.address) == address
  }
}

// Every address that came with a name, once it's been corrected.
pub type AddressBook { by_letters: Map<Text, List<Naming>>, corrections: Corrections }

pub spec fn AddressBook.has(self, name: Name, address: Email) -> Bool {
  @by_letters.get(name.letters) is some(alike) and came_with(alike, @corrections, name, address)
}

pub fn AddressBook.new(namings: [Naming], corrections: Corrections) -> AddressBook {
  claim every name: Name {
    every address: Email {
      result.has(name, address) == came_with(namings, corrections, name, address)
    }
  }

  AddressBook { by_letters: namings.group_by(naming => naming.name.letters), corrections }
}

fn AddressBook.find(self, name: Name) -> List<Email> {
  claim every address: Email { result.has(address) == @has(name, address) }
  claim result.size <= 1 or result[0] != result[1]

  alike = @by_letters.get(name.letters) else return []
  var found = Set<Email>()
  for at, naming in alike {
    invariant every address: Email {
      found.has(address) == came_with(alike[..at], @corrections, name, address)
    }

    if name.fits(naming.name) { found.add(@corrections.apply(naming.address)) }
  }

  found.into_list()
}

pub spec fn is_book_of(book: AddressBook, mailing: Mailing) -> Bool {
  every name: Name {
    every address: Email { book.has(name, address) == fits(mailing, name, address) }
  }
}

// Whether the lookups stand for just the people whom the list's names do.
pub spec fn are_lookups_of(
  lookups: [Lookup],
  mailing: Mailing,
  list: ListId,
  pasted: Pasted,
) -> Bool {
  lookups.size == pasted.lone_names.size and every address: Email {
    is_matched(address, list, lookups) == is_named(mailing, list, pasted, address)
  }
}

pub fn look_up(book: AddressBook, mailing: Mailing, list: ListId, pasted: Pasted) -> List<Lookup> {
  proved require is_book_of(book, mailing)
  claim are_lookups_of(result, mailing, list, pasted)

  look_up_in(book, list, pasted, mailing.answers)
}

fn look_up_in(
  book: AddressBook,
  list: ListId,
  pasted: Pasted,
  answers: [SavedAnswer],
) -> List<Lookup> {
  claim result.size == pasted.lone_names.size
  claim every address: Email {
    is_matched(address, list, result) == any name, lone in pasted.lone_names {
      not is_settled(answers, list, pasted, name, lone)
        and book.has(name, address)
        and (list == :never_send
          or every other: Email { other == address or not book.has(name, other) })
    }
  }

  by_name = NameAnswers(answers, list, pasted)
  pasted.lone_names.map((name, lone) => {
    status = by_name.status_of(name, lone)
    Lookup { name, lone, status, fits: if status is :settled(_) { [] } else { book.find(name) } }
  })
}

// Gives each name its status, but finds no address for it.
pub fn leave_unmatched(mailing: Mailing, list: ListId, pasted: Pasted) -> List<Lookup> {
  claim every address: Email { not is_matched(address, list, result) }

  by_name = NameAnswers(mailing.answers, list, pasted)
  pasted.lone_names.map((name, lone) => Lookup {
    name,
    lone,
    status: by_name.status_of(name, lone),
    fits: [],
  })
}
