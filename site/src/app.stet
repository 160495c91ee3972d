import icons { Icon }
import widgets/tabs
import widgets/toasts
import widgets/tooltips
import ./views/people { People }
import ./views/why { PersonFinder, WhySheet }
import ./copier { BrowserCopier, Copier }
import ./state
import ./views/teams { Teams }
import ./views/batches { Batches }
import ./views/review { Review, ReviewNotice }
import ./views/steps { Steps }

with Copier = BrowserCopier {}

view Page() {
  <div class="page">
    <Masthead/>
    <main>
      <Inputs/>
      <Results/>
    </main>
    <footer class="hint">
      "Your lists are saved in this browser, and are never sent anywhere."
    </footer>
    <WhySheet/>
    <toasts.ToastList/>
    <tooltips.Tooltips/>
  </div>
}

view Masthead() {
  <header class="masthead">
    <span class="stamp"><Icon name={icons.mails}/></span>
    <hgroup>
      <h1>"Recipient List Batcher"</h1>
      <p class="hint">
        "Paste messy recipient lines. Get clean batches, with teams kept together."
      </p>
    </hgroup>
    <PersonFinder/>
  </header>
}

type InputTab = steps | teams

view Inputs() {
  var shown = InputTab.steps

  <section aria-label="Your lists">
    <h2>"Who should get it?"</h2>
    <tabs.Tabs
      id="inputs"
      aria-label="Lists"
      items={InputTab.all}
      selected={@shown}
      on.select={@shown = value}
    >
      view label(tab) {
        match tab {
          :steps => <TabLabel name="Steps" count={state.draft.steps.size}/>
          :teams => <TabLabel name="Teams" count={state.draft.teams.size}/>
        }
      }
    </tabs.Tabs>
    <tabs.Panel id="inputs">
      match @shown {
        :steps => <Steps/>
        :teams => <Teams/>
      }
    </tabs.Panel>
  </section>
}

type ResultTab = batches | review | everyone

view Results() {
  var shown = ResultTab.batches

  fn open_review() {
    @shown = :review
    Window.focus("review")
  }

  <section aria-label="The result">
    <Headline/>
    <tabs.Tabs
      id="results"
      aria-label="Results"
      items={ResultTab.all}
      selected={@shown}
      on.select={@shown = value}
    >
      view label(tab) {
        match tab {
          :batches => <TabLabel name="Batches" count={state.planned.batches.size}/>
          :review => <TabLabel
            name="Review"
            count={review.open_count}
            is_urgent={review.open_count > 0}
          />
          :everyone => <TabLabel name="Everyone" count={state.names.size}/>
        }
      }
    </tabs.Tabs>
    <tabs.Panel id="results">
      match @shown {
        :batches => <div class="stack"><ReviewNotice on.open={open_review()}/><Batches/></div>
        :review => <Review/>
        :everyone => <People/>
      }
    </tabs.Panel>
  </section>
}

view TabLabel(name: Str, count: Int, is_urgent: Bool = false) {
  "{name} " <span class="badge" class.warning={is_urgent}>"{count}"</span>
}

view Headline() {
  (people, batches) = (state.planned.remaining.size, state.planned.batches.size)

  <h2 class="headline" aria-live="polite">
    if people == 0 {
      "No batches yet"
    } else {
      "{people.with_noun("person", "people")} in {batches.with_noun("batch", "batches")}"
    }
  </h2>
}
