import email { Email }
import ../rules/seating { Section, sections }
import ../state
import ./teams { team_color }

pub view Batch(at: Int, batch: [Email]) {
  live parts = sections(state.planned, batch)

  <article class="paper batch" aria-label="Batch {at + 1}">
    <header>
      <h3>"Batch {at + 1}"</h3>
      <p class="hint fill">"{batch.size} of {state.planned.limit}"</p>
    </header>
    <div class="meter" aria-hidden="true">
      for section in @parts key section.team {
        percent = 100.0 * F64(section.people.size) / F64(state.planned.limit)
        <span class="team-{team_color(section.team)}" style.width="{percent}%"></span>
      }
    </div>
    <div class="sections">
      for section in @parts key section.team { <TeamSection section={section}/> }
    </div>
  </article>
}

view TeamSection(section: Section) {
  <div class="team-{team_color(section.team)}">
    if section.team is some(at) {
      team = state.seatings[at]
      <h4>
        {team.name} if section.people.size < team.size {
          <small>" · {section.people.size} of its {team.size}"</small>
        }
      </h4>
    } else if not state.seatings.is_empty() {
      <h4>"No team"</h4>
    }
    <ul>
      for address in section.people key address {
        <li class="person">{state.label_of(address)}</li>
      }
    </ul>
  </div>
}
