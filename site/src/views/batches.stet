import icons { Icon }
import ../rules/packing { Limit }
import ../state
import ./batch { Batch }

pub view Batches() {
  <div class="stack">
    <div class="settings"><LimitField/></div>
    if state.planned.batches.is_empty() { <NoBatches/> }
    for at, seating in state.seatings key at {
      if seating.batches.size > 1 {
        <p class="hint split-team" class.caution={seating.is_tangled()}>{seating.sentence()}</p>
      }
    }
    <div class="envelopes">
      for at, batch in state.planned.batches key at { <Batch at={at} batch={batch}/> }
    </div>
  </div>
}

view LimitField() {
  // This is what's being typed, which may not be a limit yet.
  var typed: Text? = none
  var size_before_typing = state.draft.limit
  live is_wrong = @typed is some(text) and read_limit(text) is none

  // Deleting "50" goes by way of "5", which mustn't be left as the size.
  fn enter(text: Str) {
    if @typed is none { @size_before_typing = state.draft.limit }
    @typed = text
    state.set_limit(read_limit(text) else @size_before_typing)
  }

  <label>
    "Batch size"
    <input
      class="limit"
      type="number"
      min="1"
      aria-invalid={@is_wrong}
      value={@typed else "{state.draft.limit}"}
      on.input={enter(value)}
      on.blur={@typed = none}
    />
  </label>
  if @is_wrong {
    <p class="caution" role="alert">
      "Enter a whole number, 1 or more. The batch size is still {state.draft.limit}."
    </p>
  }
}

fn read_limit(text: Str) -> Limit? { Limit.of(try text.trim().to_int()) }

view NoBatches() {
  <div class="empty">
    <Icon name={icons.mails}/>
    if state.planned.totals.all(total => total == 0) {
      <p>"Paste some recipients into an Add step, and their batches will appear here."</p>
    } else {
      <p>"Everyone who was added has been left out, so there’s nobody to send to."</p>
    }
  </div>
}
