// Says when two ways of writing a name are the same name.
import text_search

// What's left of a name without its case, accents, quotes, periods and spacing. `letters` has the
// given name first, and `note` is what was in round brackets. Its words are counted in that order,
// so "Lee,Ann" has two.
pub data Name { letters: Text, note: Text, has_several_words: Bool }

pub fn read_name(text: Str) -> Name {
  (main, note) = cut_note(text_search.fold(text))
  ordered = if main.cut(',') is (family, some(given)) and not given.has(',') {
    "{given} {family}"
  } else {
    main
  }

  Name {
    letters: squeeze(ordered),
    note: squeeze(note),
    has_several_words: count_spaced_words(ordered) > 1,
  }
}

pub fn Name.fits(self, other: Name) -> Bool {
  // Nothing looser fits, and a single word never does.
  claim if result {
    @letters == other.letters and @has_several_words and other.has_several_words
  }

  // A note matters only when both have one.
  claim if @letters == other.letters and @has_several_words and other.has_several_words {
    result != (@note != "" and other.note != "" and @note != other.note)
  }

  @has_several_words
    and other.has_several_words
    and @letters == other.letters
    and (@note.is_empty() or other.note.is_empty() or @note == other.note)
}

pub fn without_note(text: Str) -> Text { cut_note(text).0 }

// A note doesn't count.
pub fn is_one_spaced_word(text: Str) -> Bool { count_spaced_words(without_note(text)) == 1 }

// Only spaces part these words, so "Mary-Jo", "Ann.Lee" and "Lee,Ann" are one each, and "B. Chan"
// is two. Periods and quotes by themselves aren't a word.
fn count_spaced_words(text: Str) -> Int {
  var count = 0
  for word in text.words() { count += Int(has_letters(word)) }
  count
}

// Returns what's outside round brackets, and what's inside. Brackets around the whole name, as in
// "ann@firm.com (Ann Lee)", don't make it a note.
fn cut_note(text: Str) -> (Text, Text) {
  if not text.has('(') { return (text, "") }
  (outside, inside) = cut_brackets(text)
  if not has_letters(outside) { cut_brackets(inside) } else { (outside, inside) }
}

fn cut_brackets(text: Str) -> (Text, Text) {
  var outside = "", inside = "", depth = 0
  for character in text.chars {
    if character == '(' and depth == 0 {
      depth = 1
      outside.push(' ')
    } else if character == ')' and depth == 1 {
      depth = 0
      inside.push(' ')
    } else if depth == 0 {
      outside.push_char(character)
    } else {
      depth += Int(character == '(') - Int(character == ')')
      inside.push_char(character)
    }
  }

  (outside, inside)
}

fn squeeze(text: Str) -> Text {
  var kept = ""
  for character in text.chars {
    if matters(character) { kept.push_char(character) }
  }

  kept
}

fn has_letters(text: Str) -> Bool {
  for character in text.chars {
    if matters(character) { return true }
  }

  false
}

// Curly quotes and unusual spaces have already been made plain.
fn matters(character: Char) -> Bool {
  character is not ' ' | '.' | '"' | '\'' | '`' | '´' | '‚' | '«' | '»' | '‹' | '›'
}
