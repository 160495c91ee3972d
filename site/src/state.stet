// What the page knows, and every way to change it.
import email { Email }
import storage
import extra/sortable
import extra/undo
import ./copying
import ./rules/example { example }
import ./rules/mailing { ListId, Mailing, SavedAnswer, StepDraft, TeamDraft }
import ./rules/seating
import ./rules/packing { Limit }
import ./rules/plan { Plan }
import ./rules/review { Match, find_ambiguous, find_given, find_matches, find_unread }
import ./rules/typos { find_typos }
import ./rules/roster
import ./rules/selection { Operation }

// Changes to one of these in quick succession are undone together.
pub type Field = list(ListId) | name(ListId) | limit | copy_to

pub type Direction = undo | redo

// What Undo and Redo go back to. `number` tells one mailing from the next.
data Version { mailing: Mailing, number: Int, marks: Set<Email> }

const typing_pause = 2s

var history = undo.History<Version>.new(max_steps: 100)
var mailing_number = 0
var typing_in: Field? = none

// Counts each Undo and Redo, for a field that has to drop what was being typed in it.
pub var times_restored = 0

// Undoing past another tab's change would erase it.
live saved = storage.slot("mailing", example(), on.outside_change: forget_history())

pub live is_unreadable = @saved.is_unreadable
pub live can_undo = @history.can_undo()
pub live can_redo = @history.can_redo()

pub live draft = @saved.value
pub live planned = Plan.of(@draft)
pub live names = roster.directory(@planned)
pub live seatings = seating.seat_teams(@planned)
pub live likely_typos = find_typos(@names.keys(), @draft.trusted_domains)
pub live unread = find_unread(@planned, @draft.answers, @draft.kept_out)
pub live ambiguous_names = find_ambiguous(@planned)
pub live matches = find_matches(@planned)
pub live given_names = find_given(@planned)

// Returns the person's name, or their address if no list gives one.
pub fn label_of(address: Email) -> Text {
  if @names.get(address) is some(name) and not name.is_empty() { name } else { "{address}" }
}

fn change(make_change: pure fn(edit Mailing), field: Field? = none) {
  earlier = current_version()
  @saved.change(make_change)

  // Typing counts even if the mailing is as it was, or Ctrl+Z there would skip it.
  if field is none and @draft == earlier.mailing { return }
  if field is none or field != @typing_in { @history.record(earlier) }
  note_typing(field)
}

action note_typing(field: Field?) {
  restart if running

  @typing_in = field
  await sleep(typing_pause)
  end_typing()
}

// Whatever is entered next is undone separately.
pub fn end_typing() { @typing_in = none }

fn forget_history() {
  @history.clear()
  end_typing()
}

fn current_version() -> Version {
  Version { mailing: @draft, number: @mailing_number, marks: copying.marks }
}

// Undoing an edit can't unsend a message, so the marks only go back along with a whole mailing.
fn restore(version: Version) {
  @saved.set(version.mailing)
  if version.number != @mailing_number { copying.set_marks(version.marks) }
  @mailing_number = version.number
  @times_restored += 1
}

pub fn undo_or_redo(direction: Direction) {
  var restored = current_version()
  has_moved = match direction {
    :undo => @history.undo(edit restored)
    :redo => @history.redo(edit restored)
  }

  if has_moved { restore(restored) }
  end_typing()
}

pub fn start_over(fresh: Mailing) {
  change(it => it = fresh)
  @mailing_number += 1
  copying.set_marks(Set())
}

// Returns the new step's id.
pub fn add_step(operation: Operation) -> Int {
  id = @draft.unused_id()
  change(it => it.steps.push(StepDraft { id, operation }))
  id
}

pub fn subtract_copied(copied: Str) { change(it => it.subtract_copied(copied)) }

pub fn set_step(step: StepDraft, field: Field? = none) {
  change(
    it => if it.steps.find_where(other => other.id == step.id) is some(at) { it.steps[at] = step },
    field: field,
  )
}

pub fn move_step(move: sortable.Move<Int>) {
  change(it => move.apply(edit it.steps, step => step.id))
}

// Returns the new team's id.
pub fn add_team() -> Int {
  id = @draft.unused_id()
  change(it => it.teams.push(TeamDraft { id }))
  id
}

pub fn set_team(team: TeamDraft, field: Field) {
  change(
    it => if it.teams.find_where(other => other.id == team.id) is some(at) { it.teams[at] = team },
    field: field,
  )
}

pub fn move_team(move: sortable.Move<Int>) {
  change(it => move.apply(edit it.teams, team => team.id))
}

pub fn remove_list(list: ListId) { change(it => it.remove(list)) }

pub fn set_never_send(text: Str) {
  change(it => it.never_send = text, field: :list(:never_send))
}

pub fn never_send_to(address: Email) { change(it => it.add_line(:never_send, "{address}")) }

pub fn set_limit(limit: Limit) { change(it => it.limit = limit, field: :limit) }

pub fn set_copy_to(text: Str) { change(it => it.copy_to = text, field: :copy_to) }

pub fn accept_fixes(fixes: [(Email, Email)]) {
  change(it => for (wrong, right) in fixes { it.corrections.accept(wrong, right) })
}

pub fn withdraw_fix(wrong: Email) { change(it => it.corrections.withdraw(wrong)) }

pub fn trust_domain(domain: Str) { change(it => it.trusted_domains.add(domain)) }

pub fn doubt_domain(domain: Str) { change(it => it.trusted_domains.swap_remove(domain)) }

// Answers Review's question about a piece of a list, and writes the address into that list.
pub fn give_address(list: ListId, text: Str, address: Email) {
  change(it => {
    it.answers.push(SavedAnswer { list, text, address })
    it.add_line(list, "{address}")
  })
}

pub fn take_back(given: Match) {
  change(it => it.take_back(given.list, given.name, given.lone, given.address))
}

// Stops Review asking about a piece of a list. If it's a name, it's still looked up.
pub fn ignore(list: ListId, text: Str) {
  change(it => it.answers.push(SavedAnswer { list, text, address: none }))
}

pub fn reopen_ignored() {
  change(it => it.answers.retain(answer => answer.address is not none))
}
