// Decides whether the sender gets a copy of each batch.
import email { Email }
import unicode
import ./packing { Limit }
import ./pasted { Pasted }
import ./tokens { read_exactly }

// What came of the text in "Send a copy to".
pub type OwnCopy =
  | unwanted
  | unreadable
  | blocked(Email)     // It's on the never-send list.
  | already_in(Email)  // It's one of the mailing's people, who are each in just one batch.
  | sent_to(Email)

pub fn read_address(text: Str) -> Email? { read_exactly(unicode.trim(text)) }

// Fixes don't change the copy's address, so the never-send list is checked both as it was `typed`
// and as the people that it stands for.
pub fn decide(text: Str, typed: Pasted, never_send: Set<Email>, remaining: Set<Email>) -> OwnCopy {
  if unicode.trim(text).is_empty() { return :unwanted }
  address = read_address(text) else return :unreadable
  if typed.names.has(address) or never_send.has(address) { return :blocked(address) }
  if remaining.has(address) { :already_in(address) } else { :sent_to(address) }
}

// How many people to put in a batch. The copy takes a place, unless that's the only one.
pub fn OwnCopy.room(self, limit: Limit) -> Limit {
  if self is :sent_to(_) and limit > 1 { limit - 1 } else { limit }
}
