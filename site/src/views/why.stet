import email { Email }
import icons { Icon }
import widgets/combobox
import widgets/dialog
import ../rules/explanation { Verdict, name_remarks, trail, verdict }
import ../rules/roster
import ../rules/seating { teams_of }
import ../state
import ./steps { OperationIcon, verb }

const max_suggestions = 30

var asked_about: Email? = none

pub fn explain(address: Email) { @asked_about = address }

pub view PersonFinder() {
  var query = ""
  live matches =
    roster.search(state.planned, state.names, @query).first_items(max_suggestions).list()

  <div class="finder">
    <Icon name={icons.search}/>
    <combobox.Combobox
      id="finder"
      aria-label="Find a person"
      placeholder="Why is someone in or out?"
      mode={:auto_highlight}
      no_options="No address matches. A name with no address goes to Review."
      text={@query}
      options={@matches}
      on.input={@query = value}
      on.pick={
        explain(value)
        @query = ""
      }
    >
      view row(address) { <Identity address={address}/> }
    </combobox.Combobox>
  </div>
}

view Identity(address: Email) {
  label = state.label_of(address)

  <div class="identity">
    <b>{label}</b> if label != "{address}" { <span class="hint">"{address}"</span> }
  </div>
}

pub view WhySheet() {
  address = state.planned.corrections.apply(@asked_about else return)
  answer = verdict(state.planned, address)

  <dialog.Sheet side={:right} aria-label="Why in or out" on.close={@asked_about = none}>
    <div class="why">
      <header>
        <Identity address={address}/>
        <button class="ghost icon" aria-label="Close" on.click={@asked_about = none}>
          <Icon name={icons.x}/>
        </button>
      </header>
      <Answer answer={answer}/>
      <Suspicions address={address}/>
      <Trail address={address} is_blocked={answer is :blocked}/>
      <Remarks address={address}/>
      <button disabled={answer is :blocked} on.click={state.never_send_to(address)}>
        <Icon name={icons.shield_ban}/> "Never send to this address"
      </button>
    </div>
  </dialog.Sheet>
}

view Answer(answer: Verdict) {
  <div class="answer" class.is-in={answer is :included(_, _)} role="status">
    <h2>
      if answer is :included(batch, _) { "In batch {batch + 1}" } else { "Left out" }
    </h2>
    <p>{answer.reason(state.planned)}</p>
  </div>
}

view Trail(address: Email, is_blocked: Bool) {
  <ol class="trail">
    for at, effect in trail(state.planned.steps, address) key at {
      step = state.planned.lists.steps[at]
      <Stop
        class={step.operation.name}
        is_change={effect.is_change}
        heading="{verb(step.operation)} “{step.list.name}”"
        detail={effect.sentence}
        is_in={effect.is_in}
      >
        <OperationIcon operation={step.operation}/>
      </Stop>
    }
    <Stop
      class="never-send"
      is_change={is_blocked}
      heading={state.planned.lists.never_send.name}
      detail={
        if is_blocked { "On this list, which no step can override" } else { "Not on this list" }
      }
      is_in={state.planned.remaining.has(address)}
    >
      <Icon name={icons.shield_ban}/>
    </Stop>
  </ol>
}

table standing(is_in: Bool, is_change: Bool) -> Str {
  true  | true  => "In"
  true  | false => "Still in"
  false | true  => "Out"
  false | false => "Still out"
}

view Stop(heading: Str, detail: Str, is_in: Bool, is_change: Bool, children: view(), ...li) {
  <li ... class.is-change={is_change}>
    <span class="dot">children()</span>
    <div><b>{heading}</b><p class="hint">{detail}</p></div>
    <span class="badge" class.success={is_in and is_change}>{standing(is_in, is_change)}</span>
  </li>
}

view Remarks(address: Email) {
  for at, remark in name_remarks(state.planned, address) key at { <p class="remark">{remark}</p> }
  for wrong, right in state.planned.corrections.fixes {
    if right != address { continue }
    lists = roster.lists_with(state.planned, wrong)
    if not lists.is_empty() {
      <p class="remark">"Typed as {wrong} on {lists.join(" and ")}, which you fixed."</p>
    }
  }
  if state.planned.own_copy == :sent_to(address) {
    <p class="remark">"Your copy goes to this address, in each batch that has room for it."</p>
  }
  for team in teams_of(state.planned, address) {
    <p class="remark">{state.seatings[team].sentence()}</p>
  }
}

// A typo that's still to be reviewed is the likeliest reason for an answer that surprises.
view Suspicions(address: Email) {
  for typo in state.likely_typos {
    for (wrong, right) in typo.fixes() key wrong {
      if address != wrong and address != right { continue }
      <div class="notice suspicion">
        <p>
          "{wrong}, on {roster.lists_with(state.planned, wrong).join(" and ")}, may be a typo for {right}."
        </p>
        <button on.click={state.accept_fixes([(wrong, right)])}>"Fix it"</button>
      </div>
    }
  }
}
