import email { Email }
import icons { Icon }
import ../copying { Outgoing }
import ../rules/seating { Section, sections }
import ../state
import ./teams { team_color }
import ./why { explain }

pub view Batch(at: Int, batch: [Email]) {
  live parts = sections(state.planned, batch)
  live copied = copying.count_copied(batch)
  live outgoing = Outgoing { people: batch, copy_to: state.planned.copy_for(batch) }

  <article class="paper batch" aria-label="Batch {at + 1}">
    <header>
      <h3>"Batch {at + 1}"</h3>
      <p class="hint fill">"{@outgoing.size()} of {state.planned.limit}"</p>
      if @copied == batch.size { <span class="postmark">"Copied"</span> }
      <button
        class.primary={@copied < batch.size}
        aria-label="Copy batch {at + 1}"
        on.click={copying.copy_batch(at + 1, @outgoing)}
      >
        <Icon name={icons.clipboard_copy}/> "Copy"
      </button>
    </header>
    if 0 < @copied < batch.size {
      <p class="caution">"You’ve already copied {@copied} of these."</p>
    }
    <div class="meter" aria-hidden="true">
      for section in @parts key section.team {
        percent = 100.0 * F64(section.people.size) / F64(state.planned.limit)
        <span class="team-{team_color(section.team)}" style.width="{percent}%"></span>
      }
      if @outgoing.copy_to is not none {
        <span class="team-0" style.width="{100.0 / F64(state.planned.limit)}%"></span>
      }
    </div>
    <div class="sections">
      for section in @parts key section.team { <TeamSection section={section}/> }
    </div>
    if @outgoing.copy_to is some(sender) {
      <p class="hint own-copy">"Copy to " <b>"{sender}"</b></p>
    } else if state.planned.own_copy is :sent_to(sender) and state.planned.limit > 1 {
      <p class="caution own-copy">
        "No room for a copy to {sender} without splitting a team. Raise the batch size to fit it in."
      </p>
    }
  </article>
}

view TeamSection(section: Section) {
  <div class="team-{team_color(section.team)}">
    if section.team is some(at) {
      team = state.seatings[at]
      <h4>
        {team.name} if section.people.size < team.size {
          <small>" · {section.people.size} of its {team.size}"</small>
        }
      </h4>
    } else if not state.seatings.is_empty() {
      <h4>"No team"</h4>
    }
    <ul>
      for address in section.people key address {
        <li>
          <button class="plain person" data-tip="{address}" on.click={explain(address)}>
            {state.label_of(address)}
          </button>
        </li>
      }
    </ul>
  </div>
}
