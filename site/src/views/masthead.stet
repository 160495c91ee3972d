import icons { Icon }
import widgets/dialog
import ../rules/example { example, is_untouched_example }
import ../rules/mailing { Mailing }
import ../rules/next_mailing { next_mailing }
import ../state
import ./paste_box { box_id }
import ./why { PersonFinder }

pub view Masthead() {
  <header>
    <span class="stamp"><Icon name={icons.mails}/></span>
    <hgroup>
      <h1>"Recipient List Batcher"</h1>
      <p class="hint">
        "Paste messy recipient lines. Get clean batches, with teams kept together."
      </p>
    </hgroup>
    <div class="tools">
      <PersonFinder/>
      <button
        class="ghost icon"
        aria-label="Undo"
        data-tip="Undo"
        disabled={not state.can_undo}
        on.click={state.undo_or_redo(:undo)}
      >
        <Icon name={icons.undo_2}/>
      </button>
      <button
        class="ghost icon"
        aria-label="Redo"
        data-tip="Redo"
        disabled={not state.can_redo}
        on.click={state.undo_or_redo(:redo)}
      >
        <Icon name={icons.redo_2}/>
      </button>
      if not is_untouched_example(state.draft) {
        <button on.click={start_next_mailing()}>"New mailing"</button>
      }
    </div>
  </header>
  if state.draft.is_example { <ExampleNotice/> }
}

view ExampleNotice() {
  <div class="notice example">
    <Icon name={icons.lightbulb}/>
    <p>
      if state.is_unreadable {
        <strong class="danger">"Your saved lists couldn’t be read."</strong> " "
      }
      <b>"This is an example."</b>
      " It reminds everyone who was invited, except those who replied or left. Click any name to see why they’re in."
    </p>
    <button on.click={clear_example()}>"Start with my own lists"</button>
  </div>
}

action clear_example() {
  skip if running

  if pasted_texts(state.draft) == pasted_texts(example())
      or await dialog.confirm(
        "Clear the example?",
        detail: "What you’ve typed into its steps, teams and never-send list goes too.",
        accept: "Clear it all",
      ) {
    // The example has no copy, so any address there is the user's own.
    start(next_mailing(Mailing { copy_to: state.draft.copy_to }))
  }
}

action start_next_mailing() {
  skip if running

  detail = "This clears the steps and the Copied marks. Your never-send list, teams and typo decisions stay."
  if await dialog.confirm("Start a new mailing?", detail: detail, accept: "Clear the steps") {
    start(next_mailing(state.draft))
  }
}

fn start(fresh: Mailing) {
  state.start_over(fresh)
  Window.focus(box_id(:step(fresh.steps[0].id)))
}

fn pasted_texts(entered: Mailing) -> List<Text> {
  entered.steps.map(step => step.text) + entered.teams.map(team => team.text) + [entered.never_send]
}
