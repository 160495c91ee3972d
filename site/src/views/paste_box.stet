import ../rules/mailing { ListId }
import ../rules/pasted { Pasted }
import ../rules/placement { kept_apart }
import ../state

pub fn box_id(list: ListId) -> HtmlName {
  match list {
    :step(id) | :team(id) => "list-{id}"
    :never_send => "list-never-send"
  }
}

// A field turns every line end into a \n, and counts the position of its caret in that text.
fn as_shown(text: Str) -> Text { text.replace("\r\n", "\n").replace("\r", "\n") }

// A field for a list, with a line under it that says what was found there.
pub view PasteBox(
  list: ListId,
  pasted: Pasted,
  text: Str,
  on.edit: Text,
  children: view(),
  ...textarea,
) {
  live unread_count = state.unread.count(piece => piece.list == list)
  live ambiguous_count = state.ambiguous_names.count(name => name.list == list)
  live match_count = state.matches.count(found => found.list == list)

  fn paste(clip: TextEvent) {
    (start, end) = clip.selection else return
    shown = as_shown(text)
    (before, replaced, after) = (shown[..start], shown[start..end], shown[end..])
    apart = kept_apart(before, as_shown(clip.text), after, replaced: replaced) else return
    clip.prevent_default()
    up_to_caret = "{before}{apart}"
    state.end_typing()
    on.edit("{up_to_caret}{after}")
    state.end_typing()
    Window.place_caret(box_id(list), up_to_caret)
  }

  <textarea
    ...
    id={box_id(list)}
    spellcheck="false"
    autocapitalize="off"
    data-in-mailing=""
    value={text}
    on.input={on.edit(value)}
    on.paste={paste(event)}
  ></textarea>
  <div class="under">
    <p class="hint found">
      {pasted.addresses.size.with_noun("address", "addresses")}
      if pasted.repeats > 0 { " · {pasted.repeats.with_noun("repeat", "repeats")} merged" }
      if @match_count > 0 { " · {@match_count.with_noun("name", "names")} matched" }
      if @ambiguous_count > 0 {
        " · " <strong class="warning">"{@ambiguous_count} to choose"</strong>
      }
      if @unread_count > 0 {
        " · " <strong class="warning">"{@unread_count} not read"</strong>
      }
    </p>
    children()
  </div>
}
