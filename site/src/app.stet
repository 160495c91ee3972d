import icons { Icon }
import widgets/tabs
import widgets/toasts
import ./copier { BrowserCopier, Copier }
import ./state
import ./views/teams { Teams }
import ./views/batches { Batches }
import ./views/steps { Steps }

with Copier = BrowserCopier {}

view Page() {
  <div class="page">
    <Masthead/>
    <main>
      <Inputs/>
      <section class="stack" aria-label="The result">
        <Headline/>
        <Batches/>
      </section>
    </main>
    <footer class="hint">
      "Your lists are saved in this browser, and are never sent anywhere."
    </footer>
    <toasts.ToastList/>
  </div>
}

view Masthead() {
  <header class="masthead">
    <span class="stamp"><Icon name={icons.mails}/></span>
    <hgroup>
      <h1>"Recipient List Batcher"</h1>
      <p class="hint">
        "Paste messy recipient lines. Get clean batches, with teams kept together."
      </p>
    </hgroup>
  </header>
}

type InputTab = steps | teams

view Inputs() {
  var shown = InputTab.steps

  <section aria-label="Your lists">
    <h2>"Who should get it?"</h2>
    <tabs.Tabs
      id="inputs"
      aria-label="Lists"
      items={InputTab.all}
      selected={@shown}
      on.select={@shown = value}
    >
      view label(tab) {
        match tab {
          :steps => <TabLabel name="Steps" count={state.draft.steps.size}/>
          :teams => <TabLabel name="Teams" count={state.draft.teams.size}/>
        }
      }
    </tabs.Tabs>
    <tabs.Panel id="inputs">
      match @shown {
        :steps => <Steps/>
        :teams => <Teams/>
      }
    </tabs.Panel>
  </section>
}

view TabLabel(name: Str, count: Int, is_urgent: Bool = false) {
  "{name} " <span class="badge" class.warning={is_urgent}>"{count}"</span>
}

view Headline() {
  (people, batches) = (state.planned.remaining.size, state.planned.batches.size)

  <h2 class="headline" aria-live="polite">
    if people == 0 {
      "No batches yet"
    } else {
      "{people.with_noun("person", "people")} in {batches.with_noun("batch", "batches")}"
    }
  </h2>
}
