// A slow, plain model of lists with names, which shares no code with the lookups that it checks.
import email { Email }
import ./corrections { Corrections }
import ./helpers { address }
import ./mailing { ListId, SavedAnswer }

// Plain versions of what's on a list. There are few of each, so that they often meet.
pub type Person = ann | bo | cher
pub type Note = plain | sales | legal
pub type Form = given_first | family_first | shouted | in_a_row
pub type Mailbox = Int where 0 <= it < 4

pub data Called { person: Person, note: Note }
pub data Typed { mailbox: Mailbox, is_mistyped: Bool }
pub type Answer = unanswered | ignored | gave(Typed)
pub type Entry = bare(Typed) | named(Called, Form, Typed) | alone(Called, Form, Answer)
pub data PlainList { id: ListId, entries: List<Entry>, is_exact: Bool = false }

table written(person: Person, form: Form) -> Str {
  :ann  | :given_first  => "Ann Lee"
  :ann  | :family_first => "Lee, Ann"
  :ann  | :shouted      => "ÁNN  LEE."
  :ann  | :in_a_row     => "Ann\tLee"
  :bo   | :given_first  => "Bo Chan"
  :bo   | :family_first => "\"Chan, Bo\""
  :bo   | :shouted      => "'BO CHAN'"
  :bo   | :in_a_row     => "Bo Chan"
  :cher | _             => "Cher"
}

fn Called.text(self, form: Form) -> Text {
  note = if @note == :plain { "" } else { " ({@note.name})" }
  "{written(@person, form)}{note}"
}

fn Called.is_like(self, other: Called) -> Bool {
  @person == other.person
    and @person != :cher
    and (@note == other.note or [@note, other.note].has(:plain))
}

fn Typed.email(self) -> Email {
  address("m{@mailbox}@{if @is_mistyped { "frim" } else { "firm" }}.example")
}

fn Typed.meant(self, fixed: [Mailbox]) -> Email {
  Typed { ..self, is_mistyped: @is_mistyped and not fixed.has(@mailbox) }.email()
}

pub fn PlainList.given(self) -> List<Typed> {
  @entries.filter_map(entry => if entry is :alone(_, _, :gave(typed)) { some(typed) } else { none })
}

pub fn PlainList.text(self) -> Text {
  lines = @entries.map(entry => match entry {
    :bare(typed) => Text("{typed.email()}")
    :named(called, :in_a_row, typed) => "{called.text(:in_a_row)}\t{typed.email()}\tLondon"
    :named(called, form, typed) => "{called.text(form)} <{typed.email()}>"
    :alone(called, :in_a_row, _) if called.person != :cher => "{called.text(:in_a_row)}\tNone"
    :alone(called, form, _) => called.text(form)
  })

  (lines + @given().map(typed => Text("{typed.email()}"))).join("\n")
}

pub fn PlainList.answers(self) -> List<SavedAnswer> {
  @entries.filter_map(entry => {
    :alone(called, _, answer) = entry else return none
    if answer == :unanswered { return none }
    given = if answer is :gave(typed) { some(typed.email()) } else { none }
    SavedAnswer { list: @id, text: called.text(:given_first), address: given }
  })
}

pub fn fixes_for(fixed: [Mailbox]) -> Corrections {
  var corrections = Corrections()
  for mailbox in fixed {
    corrections.accept(
      Typed { mailbox, is_mistyped: true }.email(),
      Typed { mailbox, is_mistyped: false }.email(),
    )
  }

  corrections
}

// Says who's on a list, in order, straight from README.md's rules for names.
pub fn PlainList.people(self, all: [PlainList], fixed: [Mailbox]) -> List<Email> {
  var people = List<Email>()
  for entry in @entries + @given().map(typed => Entry.bare(typed)) {
    match entry {
      :bare(typed) | :named(_, _, typed) =>
        people.push(if @is_exact { typed.email() } else { typed.meant(fixed) })
      :alone(called, _, _) => {
        is_settled = @entries.any(other => other is :alone(same, _, :gave(_)) and same == called)
        if @is_exact or is_settled { continue }
        var fitting = Set<Email>()
        for other in all.flat_map(list => list.entries) {
          if other is :named(known, _, typed) and called.is_like(known) {
            fitting.add(typed.meant(fixed))
          }
        }

        if fitting.size == 1 or @id == :never_send { people.extend(fitting.keys()) }
      }
    }
  }

  people
}
