// Guesses whether a field with no address belongs to the address in the next field, as "Lee" does
// in "Lee, Ann <…>", or is a person whose address is missing.
import text_search
import ./layout { Phrase, name_after }
import ./names { is_one_spaced_word, read_name, without_note }
import ./tokens { Token }

// `name` is what's before the address in its own field, and `rest` what's after it on the line.
pub fn is_same_person(
  earlier: Phrase,
  is_across_comma: Bool,
  name: Phrase,
  mailbox: Str,
  rest: [Token],
) -> Bool {
  if earlier.is_empty() { return false }
  own_name = if name.written.is_empty() { name_after(rest) } else { name }
  if is_full_name(earlier) and is_full_name(own_name) { return false }
  if is_across_comma and is_word_short_of_full_name(earlier) and is_word_short_of_full_name(name) {
    return true
  }

  // The count of words doesn't decide, so go by initials, and then by the mailbox.
  if is_across_comma
      and is_one_part_besides_initials(earlier)
      and is_one_part_besides_initials(name) {
    return true
  }

  (first, second) = (parts_besides_initials(earlier.shown), parts_besides_initials(name.shown))
  adds_to_name = first.any(part => mailbox.contains(part) and not second.has(part))
  adds_to_name and is_mailbox_of(first + second, mailbox)
}

fn is_full_name(name: Phrase) -> Bool { read_name(name.written).has_several_words }

// A quoted "Lee,Ann" has no space, and is a full name all the same.
fn is_word_short_of_full_name(name: Phrase) -> Bool {
  not name.is_empty() and not is_full_name(name) and is_one_spaced_word(name.written)
}

// Both halves of "Smith, John A. <…>" are.
fn is_one_part_besides_initials(half: Phrase) -> Bool {
  not half.is_empty() and parts_besides_initials(without_note(half.written)).size == 1
}

// Cuts a name as a mailbox might, so Mary-Jo is one word but two parts. Nearly any mailbox would
// contain an initial.
fn parts_besides_initials(name: Str) -> List<Text> {
  folded = text_search.fold(name).replace(".", " ").replace("-", " ").replace("'", "")
  folded.replace(",", " ").words().list().filter(part => part.size > 1).map(part => Text(part))
}

// Whether the mailbox is made of these parts and an initial at most, as ann.lee and alee7 are of
// Ann Lee.
fn is_mailbox_of(parts: [Text], mailbox: Str) -> Bool {
  var rest = Text(mailbox)
  for part in parts.sorted_by(part => -part.size) { rest = rest.replace(part, "") }
  initial = rest.trim_chars(ascii_set("0123456789._-'"))
  initial.size <= 1 and parts.any(part => part.starts_with(initial))
}
