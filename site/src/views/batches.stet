import icons { Icon }
import extra/data_table/pagination
import widgets/dialog
import ../rules/packing { Limit }
import ../copying { Outgoing }
import ../rules/output { Separator, Style }
import ../state
import ./batch { Batch }

const batches_per_page = 12

pub view Batches() {
  <div class="stack">
    <div class="settings"><LimitField/><CopyToField/><StyleFields/><Progress/></div>
    <ReshuffleNotice/>
    if copying.refused is some(batch) { <CopyByHand batch={batch}/> }
    if state.planned.batches.is_empty() { <NoBatches/> }
    <SplitTeams/>
    <Envelopes/>
  </div>
}

view SplitTeams() {
  split = state.seatings.filter(team => team.batches.size > 1)

  if split.is_empty() { return }

  <div>
    for at, team in split key at {
      <p class="hint split-team" class.caution={team.is_tangled()}>{team.sentence()}</p>
    }
  </div>
}

view Envelopes() {
  var wanted_page = 1
  live count = state.planned.batches.size
  live page_count = max(@count.ceil_div(batches_per_page), 1)
  live page = min(@wanted_page, @page_count)
  live start = (@page - 1) * batches_per_page

  // An edit can deal people out to a page that's already been sent.
  live skipped =
    state.planned.batches[..@start].count(batch => copying.count_copied(batch) < batch.size)

  if @page_count > 1 {
    <pagination.Pagination
      label="Pages of batches"
      page={@page}
      page_count={@page_count}
      on.change={@wanted_page = value}
    />
  }
  if @skipped > 0 {
    <p class="caution skipped" role="status">
      "Earlier pages have {@skipped.with_noun("batch", "batches")} still to copy."
    </p>
  }
  <div class="envelopes">
    for at in @start..min(@page * batches_per_page, @count) {
      <Batch at={at} batch={state.planned.batches[at]}/>
    }
  </div>
  if @page < @page_count {
    <p class="hint more">
      "These are {batches_per_page} of the {@count} batches. There are more on the next page."
    </p>
  }
}

view LimitField() {
  // This is what's being typed, which may not be a limit yet.
  var typed: Text? = none
  var size_before_typing = state.draft.limit
  live is_wrong = @typed is some(text) and read_limit(text) is none

  task show_restored_size {
    restart on state.times_restored

    @typed = none
  }

  // Deleting "50" goes by way of "5", which mustn't be left as the size.
  fn enter(text: Str) {
    if @typed is none { @size_before_typing = state.draft.limit }
    @typed = text
    state.set_limit(read_limit(text) else @size_before_typing)
  }

  <label>
    "Batch size"
    <input
      class="limit"
      type="number"
      min="1"
      data-in-mailing=""
      aria-invalid={@is_wrong}
      value={@typed else "{state.draft.limit}"}
      on.input={enter(value)}
      on.blur={@typed = none}
    />
  </label>
  if @is_wrong {
    <p class="caution" role="alert">
      "Enter a whole number, 1 or more. The batch size is still {state.draft.limit}."
    </p>
  }
}

fn read_limit(text: Str) -> Limit? { Limit.of(try text.trim().to_int()) }

view CopyToField() {
  <label>
    "Send a copy to"
    <input
      class="copy-to"
      inputmode="email"
      spellcheck="false"
      autocapitalize="off"
      data-in-mailing=""
      aria-invalid={state.planned.own_copy is :unreadable}
      value={state.draft.copy_to}
      on.input={state.set_copy_to(value)}
    />
  </label>
  if state.planned.own_copy.warning(state.planned.limit) is some(warning) {
    <p class="caution" role="alert">{warning}</p>
  }
}

view NoBatches() {
  <div class="empty">
    <Icon name={icons.mails}/>
    if state.planned.totals.all(total => total == 0) {
      <p>"Paste some recipients into an Add step, and their batches will appear here."</p>
    } else {
      <p>"Everyone who was added has been left out, so there’s nobody to send to."</p>
    }
  </div>
}

view StyleFields() {
  <label>
    "Separate with"
    <select
      value={copying.style.separator}
      on.change={copying.set_style(Style { ..copying.style, separator: value })}
    >
      for separator in Separator.all {
        <option value={separator.name}>{separator.label}</option>
      }
    </select>
  </label>
  <label class="with-names">
    <input
      type="checkbox"
      role="switch"
      checked={copying.style.has_names}
      on.change={copying.set_style(Style { ..copying.style, has_names: checked })}
    />
    "Copy names too"
  </label>
}

view ReshuffleNotice() {
  if copying.has_mixed_batch {
    <div class="notice" role="alert">
      <Icon name={icons.shuffle}/>
      <p>
        "The batches have changed since you copied. If you’ve sent to those people, subtract them so that nobody gets it twice."
      </p>
      <button on.click={copying.subtract_copied()}>
        "Subtract the {copying.copied.size} copied"
      </button>
    </div>
  }
}

view Progress() {
  if not copying.copied.is_empty() {
    <p class="hint marks">
      <span class="progress">
        "{copying.copied.size} of {state.planned.remaining.size} copied."
      </span> " "
      <button class="link" on.click={ask_to_clear_marks()}>"Clear the marks"</button>
    </p>
  }
}

action ask_to_clear_marks() {
  skip if running

  // Another tab may copy more while the question is open. Those weren't asked about, so they stay.
  marks = copying.marks
  unseen = marks.size - copying.copied.size
  var detail = "The page will forget who has been copied, and Undo won’t bring that back."
  if unseen > 0 {
    detail.add(" This includes {unseen.with_noun("address", "addresses")} no longer in a batch.")
  }

  question = "Clear {marks.size.with_noun("mark", "marks")}?"
  if await dialog.confirm(question, detail: detail, accept: "Clear", is_destructive: true) {
    copying.clear_marks(marks)
  }
}

view CopyByHand(batch: Outgoing) {
  <dialog.Dialog aria-label="Copy by hand" on.close={copying.close_refused(false)}>
    <form on.submit={copying.close_refused(true)}>
      <h2>"Your browser wouldn’t copy this"</h2>
      <label>
        "Select it and copy it yourself"
        <textarea readonly value={copying.text_of(batch)}></textarea>
      </label>
      <footer>
        <button type="button" on.click={copying.close_refused(false)}>"Cancel"</button>
        <button class="primary">"Mark as copied"</button>
      </footer>
    </form>
  </dialog.Dialog>
}
