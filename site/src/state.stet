// What the page knows, and every way to change it.
import email { Email }
import storage
import extra/sortable
import ./rules/example { example }
import ./rules/mailing { Mailing, StepDraft, TeamDraft }
import ./rules/seating
import ./rules/packing { Limit }
import ./rules/plan { Plan }
import ./rules/roster
import ./rules/selection { Operation }

live saved = storage.slot("mailing", example())

pub live draft = @saved.value
pub live planned = Plan.of(@draft)
pub live names = roster.directory(@planned)
pub live seatings = seating.seat_teams(@planned)

// Returns the person's name, or their address if no list gives one.
pub fn label_of(address: Email) -> Text {
  if @names.get(address) is some(name) and not name.is_empty() { name } else { "{address}" }
}

fn change(make_change: pure fn(edit Mailing)) { @saved.change(make_change) }

// Returns the new step's id.
pub fn add_step(operation: Operation, name: Str = "", text: Str = "") -> Int {
  id = @draft.unused_id()
  change(it => it.steps.push(StepDraft { id, operation, name, text }))
  id
}

pub fn set_step(step: StepDraft) {
  change(it => if it.steps.find_where(other => other.id == step.id) is some(at) {
    it.steps[at] = step
  })
}

pub fn move_step(move: sortable.Move<Int>) {
  change(it => move.apply(edit it.steps, step => step.id))
}

pub fn remove_step(id: Int) { change(it => it.steps.retain(step => step.id != id)) }

// Returns the new team's id.
pub fn add_team() -> Int {
  id = @draft.unused_id()
  change(it => it.teams.push(TeamDraft { id }))
  id
}

pub fn set_team(team: TeamDraft) {
  change(it => if it.teams.find_where(other => other.id == team.id) is some(at) {
    it.teams[at] = team
  })
}

pub fn move_team(move: sortable.Move<Int>) {
  change(it => move.apply(edit it.teams, team => team.id))
}

pub fn remove_team(id: Int) { change(it => it.teams.retain(team => team.id != id)) }

pub fn set_never_send(text: Str) { change(it => it.never_send = text) }

pub fn set_limit(limit: Limit) { change(it => it.limit = limit) }
