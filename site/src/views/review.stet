import icons { Icon }
import ../rules/review { Unread }
import ../rules/roster
import ../rules/tokens { read_exactly }
import ../rules/typos { Typo }
import ../state

pub live open_count = state.likely_typos.size + state.unread.size

pub view ReviewNotice(on.open) {
  if @open_count == 0 { return }

  (typo_count, unread_count) = (state.likely_typos.size, state.unread.size)

  <div class="notice to-review">
    <Icon name={icons.triangle_alert}/>
    <p>
      "Before you send, check "
      if typo_count > 0 { {typo_count.with_noun("likely typo", "likely typos")} }
      if typo_count > 0 and unread_count > 0 { " and " }
      if unread_count > 0 {
        "{unread_count.with_noun("entry", "entries")} that couldn’t be read"
      }
      "."
    </p>
    <button on.click={on.open()}>"Review now"</button>
  </div>
}

pub view Review() {
  <div class="review" id="review" tabindex="-1">
    if @open_count == 0 {
      <div class="empty"><Icon name={icons.circle_check}/><p>"There’s nothing to review."</p></div>
    }
    if not state.likely_typos.is_empty() {
      <Topic
        title="Likely typos"
        hint="Until you fix one, it’s used as it was typed, and won’t match the right address on another list."
      >
        for typo in state.likely_typos { <TypoRow typo={typo}/> }
      </Topic>
    }
    if not state.unread.is_empty() {
      <Topic
        title="Couldn’t be read"
        hint="These aren’t being added, subtracted or blocked. If one is a person, give their address."
      >
        for piece in state.unread key (piece.list, piece.text) row_height 68 {
          <UnreadRow piece={piece}/>
        }
      </Topic>
    }
    <Decisions/>
    <Ignored/>
  </div>
}

view Topic(title: Str, hint: Str, children: view()) {
  <section>
    <h3>{title}</h3>
    <p class="hint">{hint}</p>
    <ul class="paper">children()</ul>
  </section>
}

view TypoRow(typo: Typo) {
  <li class="typo">
    <div>
      <p class="domains">
        <Spelling text={typo.domain} other={typo.likely}/>
        " → "
        <Spelling text={typo.likely} other={typo.domain}/>
      </p>
      for address in typo.addresses key address {
        <p class="hint">
          "{address}, on {roster.lists_with(state.planned, address).join(" and ")}"
        </p>
      }
    </div>
    <button
      class="primary"
      aria-label="Fix {typo.domain}"
      on.click={state.accept_fixes(typo.fixes())}
    >
      "Fix"
    </button>
    <button aria-label="Keep {typo.domain}" on.click={state.trust_domain(typo.domain)}>
      "Keep"
    </button>
  </li>
}

// Marks the part of `text` that differs from `other`.
view Spelling(text: Str, other: Str) {
  start = text.common_prefix(other).size
  end = text.size - text[start..].common_suffix(other[start..]).size

  <span>
    {text[..start]} if start < end { <mark>{text[start..end]}</mark> } {text[end..]}
  </span>
}

view UnreadRow(piece: Unread) {
  var typed = if piece.problem == :no_address { Text("") } else { piece.text }
  live address = read_exactly(@typed.trim())

  <li class="unread">
    <div>
      <p><b>{piece.text}</b> " {piece.problem.advice}"</p>
      <p class="hint">"On {piece.list_name}"</p>
    </div>
    <form on.submit={if @address is some(address) { state.settle(piece, address) }}>
      <input
        inputmode="email"
        aria-label="Address for {piece.text}"
        placeholder="name@company.com"
        value={edit @typed}
      />
      <button aria-label="Use this address for {piece.text}" disabled={@address is none}>
        "Use"
      </button>
      <button type="button" aria-label="Ignore {piece.text}" on.click={state.settle(piece, none)}>
        "Ignore"
      </button>
    </form>
  </li>
}

view Decisions() {
  if state.draft.corrections.fixes.is_empty() and state.draft.trusted_domains.is_empty() { return }

  <Topic
    title="Your decisions"
    hint="These apply to every list, and to your later mailings too. The one exception is a step that subtracts the copied."
  >
    for wrong, right in state.draft.corrections.fixes {
      <li class="decision">
        <p>"{wrong} is read as " <b>"{right}"</b></p>
        <button
          class="ghost"
          aria-label="Take back the fix for {wrong}"
          on.click={state.withdraw_fix(wrong)}
        >
          "Take back"
        </button>
      </li>
    }
    for domain in state.draft.trusted_domains {
      <li class="decision">
        <p><b>{domain}</b> " is spelled correctly"</p>
        <button
          class="ghost"
          aria-label="Take back keeping {domain}"
          on.click={state.doubt_domain(domain)}
        >
          "Take back"
        </button>
      </li>
    }
  </Topic>
}

view Ignored() {
  ignored = state.draft.settled.count(piece => piece.address is none)

  if ignored == 0 { return }

  <p class="hint">
    "You’ve ignored {ignored.with_noun("entry", "entries")}. "
    <button class="link" on.click={state.reopen_ignored()}>"Review again"</button>
  </p>
}
