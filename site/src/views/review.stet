import icons { Icon }
import ../rules/mailing { ListId }
import ../rules/review { Ambiguous, Match, Unread }
import ../rules/roster
import ../rules/tokens { read_exactly }
import ../rules/typos { Typo }
import ../state

pub live open_count = state.likely_typos.size + state.ambiguous_names.size + state.unread.size

pub view ReviewNotice(on.open) {
  if @open_count == 0 { return }

  topics = [
    (state.likely_typos.size, "likely typo", "likely typos"),
    (
      state.ambiguous_names.size,
      "name that fits several addresses",
      "names that fit several addresses",
    ),
    (state.unread.size, "entry that couldn’t be read", "entries that couldn’t be read"),
  ]
  to_check =
    topics.filter(topic => topic.0 > 0).map(((count, one, many)) => count.with_noun(one, many))

  <div class="notice to-review">
    <Icon name={icons.triangle_alert}/>
    <p>"Before you send, check {to_check.join(" and ")}."</p>
    <button on.click={on.open()}>"Review now"</button>
  </div>
}

pub view Review() {
  <div class="review" id="review" tabindex="-1">
    if @open_count == 0 {
      <div class="empty"><Icon name={icons.circle_check}/><p>"There’s nothing to review."</p></div>
    }
    if not state.likely_typos.is_empty() {
      <Topic
        title="Likely typos"
        hint="Until you fix one, it’s used as it was typed, and won’t match the right address on another list."
      >
        for typo in state.likely_typos { <TypoRow typo={typo}/> }
      </Topic>
    }
    if not state.ambiguous_names.is_empty() {
      <Topic
        title="Who did you mean?"
        hint="Until you choose, a name stands for nobody. On Never send, it keeps out everyone it fits."
      >
        for name in state.ambiguous_names key (name.list, name.text) row_height 112 {
          <AmbiguousRow name={name}/>
        }
      </Topic>
    }
    if not state.unread.is_empty() {
      <Topic
        title="Couldn’t be read"
        hint="These aren’t being added, subtracted or blocked. If one is a person, give their address."
      >
        for piece in state.unread key (piece.list, piece.text) row_height 68 {
          <UnreadRow piece={piece}/>
        }
      </Topic>
    }
    <Decisions/>
    <Ignored/>
    <Matches/>
    <GivenNames/>
  </div>
}

view Topic(title: Str, hint: Str, children: view()) {
  <section>
    <h3>{title}</h3>
    <p class="hint">{hint}</p>
    <ul class="paper">children()</ul>
  </section>
}

view TypoRow(typo: Typo) {
  <li class="typo">
    <div>
      <p class="domains">
        <Spelling text={typo.domain} other={typo.likely}/>
        " → "
        <Spelling text={typo.likely} other={typo.domain}/>
      </p>
      for address in typo.addresses key address {
        <p class="hint">
          "{address}, on {roster.lists_with(state.planned, address).join(" and ")}"
        </p>
      }
    </div>
    <button
      class="primary"
      aria-label="Fix {typo.domain}"
      on.click={state.accept_fixes(typo.fixes())}
    >
      "Fix"
    </button>
    <button aria-label="Keep {typo.domain}" on.click={state.trust_domain(typo.domain)}>
      "Keep"
    </button>
  </li>
}

// Marks the part of `text` that differs from `other`.
view Spelling(text: Str, other: Str) {
  start = text.common_prefix(other).size
  end = text.size - text[start..].common_suffix(other[start..]).size

  <span>
    {text[..start]} if start < end { <mark>{text[start..end]}</mark> } {text[end..]}
  </span>
}

view UnreadRow(piece: Unread) {
  <li class="unread">
    <Question
      list={piece.list}
      list_name={piece.list_name}
      text={piece.text}
      advice={piece.problem.advice}
      start={if piece.problem == :no_address { "" } else { piece.text }}
    />
  </li>
}

view AmbiguousRow(name: Ambiguous) {
  <li class="unread">
    <Question
      list={name.list}
      list_name={name.list_name}
      text={name.text}
      advice="fits {name.choices.size} addresses"
    />
    <div class="choices">
      for address in name.choices key address {
        <button
          aria-label="Use {address} for {name.text}"
          data-tip={state.label_of(address)}
          on.click={state.give_address(name.list, name.text, address)}
        >
          "{address}"
        </button>
      }
    </div>
  </li>
}

view Question(list: ListId, list_name: Str, text: Str, advice: Str, start: Str = "") {
  <div>
    <p><b>{text}</b> " {advice}"</p>
    <p class="hint">"On {list_name}"</p>
  </div>
  <AddressForm list={list} text={text} start={start}>
    <button type="button" aria-label="Ignore {text}" on.click={state.ignore(list, text)}>
      "Ignore"
    </button>
  </AddressForm>
}

view AddressForm(
  list: ListId,
  text: Str,
  children: view(),
  start: Str = "",
  placeholder: Str = "name@company.com",
) {
  var typed = Text(start)
  live address = read_exactly(@typed.trim())

  <form on.submit={if @address is some(address) { state.give_address(list, text, address) }}>
    <input
      inputmode="email"
      aria-label="Address for {text}"
      placeholder={placeholder}
      value={edit @typed}
    />
    <button aria-label="Use this address for {text}" disabled={@address is none}>"Use"</button>
    children()
  </form>
}

view Matches() {
  if state.matches.is_empty() { return }

  <Topic
    title="Matched by name"
    hint="Each of these names fits one address on your lists, and stands for it. If it’s somebody else, give their address."
  >
    for found in state.matches key (found.list, found.name) row_height 68 {
      <MatchRow found={found}/>
    }
  </Topic>
}

view MatchRow(found: Match) {
  <li class="match">
    <Pairing found={found}/>
    <AddressForm list={found.list} text={found.lone.text} placeholder="Another address"/>
  </li>
}

view GivenNames() {
  if state.given_names.is_empty() { return }

  <Topic
    title="Settled names"
    hint="Each of these addresses is written in its list. Take one back, and the name is looked up again."
  >
    for given in state.given_names key (given.list, given.name) row_height 68 {
      <li class="given">
        <Pairing found={given}/>
        <button
          class="ghost"
          aria-label="Take back the address for {given.lone.text}"
          on.click={state.take_back(given)}
        >
          "Take back"
        </button>
      </li>
    }
  </Topic>
}

view Pairing(found: Match) {
  <div>
    <p><b>{found.lone.text}</b> " is {found.address}"</p>
    <p class="hint">"On {found.list_name}"</p>
  </div>
}

view Decisions() {
  if state.draft.corrections.fixes.is_empty() and state.draft.trusted_domains.is_empty() { return }

  <Topic
    title="Your decisions"
    hint="These apply to every list, and to your later mailings too. The one exception is a step that subtracts the copied."
  >
    for wrong, right in state.draft.corrections.fixes {
      <li class="decision">
        <p>"{wrong} is read as " <b>"{right}"</b></p>
        <button
          class="ghost"
          aria-label="Take back the fix for {wrong}"
          on.click={state.withdraw_fix(wrong)}
        >
          "Take back"
        </button>
      </li>
    }
    for domain in state.draft.trusted_domains {
      <li class="decision">
        <p><b>{domain}</b> " is spelled correctly"</p>
        <button
          class="ghost"
          aria-label="Take back keeping {domain}"
          on.click={state.doubt_domain(domain)}
        >
          "Take back"
        </button>
      </li>
    }
  </Topic>
}

view Ignored() {
  ignored = state.draft.answers.count(answer => answer.address is none)

  if ignored == 0 { return }

  <p class="hint">
    "You’ve ignored {ignored.with_noun("entry", "entries")}. "
    <button class="link" on.click={state.reopen_ignored()}>"Review again"</button>
  </p>
}
