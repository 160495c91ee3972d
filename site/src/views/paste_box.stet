import ../rules/mailing { ListId }
import ../rules/pasted { Pasted }
import ../state

// A field for a list, with a line under it that says what was found there.
pub view PasteBox(
  list: ListId,
  pasted: Pasted,
  text: Str,
  on.edit: Text,
  children: view(),
  ...textarea,
) {
  live unread_count = state.unread.count(piece => piece.list == list)

  <textarea
    ...
    spellcheck="false"
    autocapitalize="off"
    value={text}
    on.input={on.edit(value)}
  ></textarea>
  <div class="under">
    <p class="hint found">
      {pasted.names.size.with_noun("address", "addresses")}
      if pasted.repeats > 0 { " · {pasted.repeats.with_noun("repeat", "repeats")} merged" }
      if @unread_count > 0 {
        " · " <strong class="warning">"{@unread_count} not read"</strong>
      }
    </p>
    children()
  </div>
}
