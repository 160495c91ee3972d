// Decides whether the sender gets a copy of each batch.
import email { Email }
import unicode
import ./packing { Limit }
import ./pasted { Pasted }
import ./tokens { read_exactly }

// What came of the text in "Send a copy to".
pub type OwnCopy =
  | unwanted
  | unreadable
  | blocked(Email)     // It's on the never-send list.
  | already_in(Email)  // It's one of the mailing's people, who are each in just one batch.
  | sent_to(Email)

pub fn read_address(text: Str) -> Email? { read_exactly(unicode.trim(text)) }

// Fixes don't change the copy's address, so the never-send list is checked both as it was `typed`
// and as the people that it stands for.
pub fn decide(text: Str, typed: Pasted, never_send: Set<Email>, remaining: Set<Email>) -> OwnCopy {
  address = read_address(text) else {
    return if unicode.trim(text).is_empty() { :unwanted } else { :unreadable }
  }

  if typed.addresses.has(address) or never_send.has(address) { return :blocked(address) }
  if remaining.has(address) { :already_in(address) } else { :sent_to(address) }
}

// How many people to put in a batch. The copy takes a place, unless that's the only one.
pub fn OwnCopy.room(self, limit: Limit) -> Limit {
  claim self is :sent_to(_) or result == limit
  claim result >= limit - 1

  if self is :sent_to(_) and limit > 1 { limit - 1 } else { limit }
}

// Says why no batch has the copy, if one was asked for.
pub fn OwnCopy.warning(self, limit: Limit) -> Text? {
  match self {
    :unreadable => "“Send a copy to” needs one address, such as name@company.com. No copy is added."
    :blocked(address) => "{address} is on the never-send list, so no copy is added."
    :already_in(address) => "{address} is in this mailing, where everyone is in just one batch, so no copy is added. Subtract that address to get a copy of every batch."
    :sent_to(_) if limit == 1 => "A batch size of 1 leaves no room for your copy."
    :sent_to(_) | :unwanted => none
  }
}
