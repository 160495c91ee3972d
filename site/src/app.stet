import widgets/dialog
import widgets/shortcuts { Command }
import widgets/tabs
import widgets/toasts
import widgets/tooltips
import ./views/masthead { Masthead }
import ./views/people { People }
import ./views/why { WhySheet }
import ./copier { BrowserCopier, Copier }
import ./copying
import ./undo_keys
import ./state
import ./views/teams { Teams }
import ./views/batches { Batches }
import ./views/review { Review, ReviewNotice }
import ./views/steps { Steps }

with Copier = BrowserCopier {}

// Undo can't bring back marks that were cleared, so no button may clear them without a yes.
claim before copying.clear_marks(_) { dialog.confirm returned true }

// Otherwise they're only replaced along with a whole mailing, and that can be undone.
claim never uses copying.set_marks except [state.start_over, state.undo_or_redo]

// Each command's id is that of the field that it goes to.
const jumps = [Command<HtmlName> { id: "finder", label: "Find a person", keys: "/" }]

view Page() {
  var listener = shortcuts.Listener()

  <div
    class="page"
    on.keydown={
      if @listener.press(event, jumps) is some(id) {
        Window.focus(id)
      } else {
        undo_keys.press(event)
      }
    }
    on.focusin={undo_keys.note_focus()}
    on.beforeinput={undo_keys.before_input(event)}
    on.input={undo_keys.separate_paste(event)}
  >
    <Masthead/>
    <main>
      <Inputs/>
      <Results/>
    </main>
    <footer class="hint">
      "Your lists are saved in this browser, and are never sent anywhere."
    </footer>
    <WhySheet/>
    <dialog.ConfirmDialog/>
    <toasts.ToastList/>
    <tooltips.Tooltips/>
  </div>
}

type InputTab = steps | teams

view Inputs() {
  var shown = InputTab.steps

  <section aria-label="Your lists">
    <h2>"Who should get it?"</h2>
    <tabs.Tabs
      id="inputs"
      aria-label="Lists"
      items={InputTab.all}
      selected={@shown}
      on.select={@shown = value}
    >
      view label(tab) {
        match tab {
          :steps => <TabLabel name="Steps" count={state.draft.steps.size}/>
          :teams => <TabLabel name="Teams" count={state.draft.teams.size}/>
        }
      }
    </tabs.Tabs>
    <tabs.Panel id="inputs">
      match @shown {
        :steps => <Steps/>
        :teams => <Teams/>
      }
    </tabs.Panel>
  </section>
}

type ResultTab = batches | review | everyone

view Results() {
  var shown = ResultTab.batches

  fn open_review() {
    @shown = :review
    Window.focus("review")
  }

  <section aria-label="The result">
    <Headline/>
    <tabs.Tabs
      id="results"
      aria-label="Results"
      items={ResultTab.all}
      selected={@shown}
      on.select={@shown = value}
    >
      view label(tab) {
        match tab {
          :batches => <TabLabel name="Batches" count={state.planned.batches.size}/>
          :review => <TabLabel
            name="Review"
            count={review.open_count}
            is_urgent={review.open_count > 0}
          />
          :everyone => <TabLabel name="Everyone" count={state.names.size}/>
        }
      }
    </tabs.Tabs>
    <tabs.Panel id="results">
      match @shown {
        :batches => <div class="stack"><ReviewNotice on.open={open_review()}/><Batches/></div>
        :review => <Review/>
        :everyone => <People/>
      }
    </tabs.Panel>
  </section>
}

view TabLabel(name: Str, count: Int, is_urgent: Bool = false) {
  "{name} " <span class="badge" class.warning={is_urgent}>"{count}"</span>
}

view Headline() {
  (people, batches) = (state.planned.remaining.size, state.planned.batches.size)

  <h2 class="headline" aria-live="polite">
    if people == 0 {
      "No batches yet"
    } else {
      "{people.with_noun("person", "people")} in {batches.with_noun("batch", "batches")}"
    }
  </h2>
}
