import icons { Icon }
import extra/sortable { Sortable }
import ../rules/mailing { TeamDraft }
import ../state
import ./paste_box { PasteBox }

const team_colors = 6

// style.css has a class for each number that this returns. People with no team get 0.
pub fn team_color(team: Int?) -> Int { team.map(at => at % team_colors + 1) else 0 }

pub view Teams() {
  <div class="stack">
    <p class="hint">
      "A team stays in one batch unless it’s too large for one. Listing someone here doesn’t add them to the mailing. "
      "If teams share people and can’t all be kept whole, the higher one comes first."
    </p>
    <Sortable
      class="cards"
      label="Teams in order"
      by_handle_only={true}
      items={state.draft.teams}
      id={team => team.id}
      name={team => "team {team.name}"}
      on.move={state.move_team(value)}
    >
      view row(team) { <TeamCard team={team}/> }
    </Sortable>
    <button on.click={Window.focus("name-{state.add_team()}")}>
      <Icon name={icons.plus}/> "Add a team"
    </button>
  </div>
}

view TeamCard(team: TeamDraft) {
  at = state.draft.teams.find_where(other => other.id == team.id) else return
  list = state.planned.lists.teams[at]
  seating = state.seatings[at]

  <div class="paper list-card team-{team_color(at)}">
    <header>
      <Icon name={icons.users}/>
      <input
        id="name-{team.id}"
        aria-label="Name of team {at + 1}"
        placeholder="Team {at + 1}"
        data-in-mailing=""
        value={team.name}
        on.input={state.set_team(TeamDraft { ..team, name: value }, :name(:team(team.id)))}
      />
      <button
        class="ghost icon"
        aria-label="Remove {list.name}"
        on.click={state.remove_list(:team(team.id))}
      >
        <Icon name={icons.x}/>
      </button>
    </header>
    <PasteBox
      aria-label="People in {list.name}"
      placeholder="Paste the team’s members."
      list={:team(team.id)}
      pasted={list.pasted}
      text={team.text}
      on.edit={state.set_team(TeamDraft { ..team, text: value }, :list(:team(team.id)))}
    >
      <p class="hint seating" class.caution={seating.is_tangled()}>{seating.sentence()}</p>
    </PasteBox>
  </div>
}
