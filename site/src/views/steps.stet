import icons { Icon }
import extra/sortable { Sortable }
import ../rules/mailing { StepDraft }
import ../rules/selection { Operation }
import ../state
import ./paste_box { PasteBox, box_id }

pub table verb(operation: Operation) -> Str {
  :add       => "Add"
  :subtract  => "Subtract"
  :intersect => "Keep only"
}

table invitation(operation: Operation) -> Str {
  :add       => "Paste the people to add, straight from a To or Cc line."
  :subtract  => "Paste the people to leave out, such as those who replied."
  :intersect => "Paste a list. Only the people who are also on it stay in."
}

pub view Steps() {
  <div class="stack">
    <p class="hint">"Steps add, subtract or intersect, from the top down. Drag one to move it."</p>
    <Sortable
      class="cards"
      label="Steps"
      by_handle_only={true}
      items={state.draft.steps}
      id={step => step.id}
      name={step => "{verb(step.operation)} {step.name}"}
      on.move={state.move_step(value)}
    >
      view row(step) { <StepCard step={step}/> }
    </Sortable>
    <div class="row" role="group" aria-label="New step">
      for operation in Operation.all {
        <button
          class="new-step {operation.name}"
          on.click={Window.focus(box_id(:step(state.add_step(operation))))}
        >
          <OperationIcon operation={operation}/> "{verb(operation)}…"
        </button>
      }
    </div>
    <NeverSendCard/>
  </div>
}

pub view OperationIcon(operation: Operation) {
  match operation {
    :add => <Icon name={icons.plus}/>
    :subtract => <Icon name={icons.minus}/>
    :intersect => <Icon name={icons.blend}/>
  }
}

view StepCard(step: StepDraft) {
  at = state.draft.steps.find_where(other => other.id == step.id) else return
  list = state.planned.lists.steps[at].list
  earlier = state.planned.totals[..at].last() else 0
  has_nobody = state.planned.steps[at].addresses.is_empty()

  <div class="paper list-card step {step.operation.name}">
    <header>
      <select
        aria-label="What {list.name} does"
        value={step.operation}
        on.change={state.set_step(StepDraft { ..step, operation: value })}
      >
        for operation in Operation.all {
          <option value={operation.name}>{verb(operation)}</option>
        }
      </select>
      <input
        aria-label="Name of step {at + 1}"
        placeholder="Step {at + 1}"
        data-in-mailing=""
        value={step.name}
        on.input={state.set_step(StepDraft { ..step, name: value }, field: :name(:step(step.id)))}
      />
      <button
        class="ghost icon"
        aria-label="Remove {list.name}"
        on.click={state.remove_list(:step(step.id))}
      >
        <Icon name={icons.x}/>
      </button>
    </header>
    <PasteBox
      aria-label="People in {list.name}"
      placeholder={invitation(step.operation)}
      list={:step(step.id)}
      pasted={list.pasted}
      text={step.text}
      on.edit={state.set_step(StepDraft { ..step, text: value }, field: :list(:step(step.id)))}
    >
      <Tally earlier={earlier} now={state.planned.totals[at]}/>
    </PasteBox>
    if list.is_exact {
      <p class="hint exact">
        "Typo fixes don’t reach this step. It takes out exactly the addresses written here."
      </p>
    }
    if step.operation != :add and earlier == 0 and not has_nobody {
      <p class="caution">
        "Nobody is in yet, so this does nothing. Move it below a step that adds people."
      </p>
    } else if step.operation == :intersect and earlier > 0 and has_nobody {
      <p class="caution">"This list is empty, so it keeps nobody."</p>
    }
  </div>
}

view NeverSendCard() {
  <div class="paper list-card never-send">
    <header>
      <Icon name={icons.shield_ban}/>
      <h3>{state.planned.lists.never_send.name}</h3>
      <p class="hint">"Stays out, whatever the steps say"</p>
    </header>
    <PasteBox
      aria-label="People never to send to"
      placeholder="Paste the people who must never be mailed."
      list={:never_send}
      pasted={state.planned.lists.never_send.pasted}
      text={state.draft.never_send}
      on.edit={state.set_never_send(value)}
    >
      <Tally earlier={state.planned.totals.last() else 0} now={state.planned.remaining.size}/>
    </PasteBox>
  </div>
}

view Tally(earlier: Int, now: Int) {
  <p class="tally">
    <b>
      if now > earlier {
        "+{now - earlier}"
      } else if now < earlier {
        "−{earlier - now}"
      } else {
        "No change"
      }
    </b>
    " → {now} in"
  </p>
}
