import icons { Icon }
import ./state
import ./views/batches { Batches }
import ./views/steps { Steps }

view Page() {
  <div class="page">
    <Masthead/>
    <main>
      <section class="stack" aria-label="Your lists">
        <h2>"Who should get it?"</h2>
        <Steps/>
      </section>
      <section class="stack" aria-label="The result">
        <Headline/>
        <Batches/>
      </section>
    </main>
    <footer class="hint">
      "Your lists are saved in this browser, and are never sent anywhere."
    </footer>
  </div>
}

view Masthead() {
  <header class="masthead">
    <span class="stamp"><Icon name={icons.mails}/></span>
    <hgroup>
      <h1>"Recipient List Batcher"</h1>
      <p class="hint">
        "Paste messy recipient lines. Get clean batches, with teams kept together."
      </p>
    </hgroup>
  </header>
}

view Headline() {
  (people, batches) = (state.planned.remaining.size, state.planned.batches.size)

  <h2 class="headline" aria-live="polite">
    if people == 0 {
      "No batches yet"
    } else {
      "{people.with_noun("person", "people")} in {batches.with_noun("batch", "batches")}"
    }
  </h2>
}
