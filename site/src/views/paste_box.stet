import ../rules/pasted { Pasted }

// A field for a list, with a line under it that says what was found there.
pub view PasteBox(pasted: Pasted, text: Str, on.edit: Text, children: view(), ...textarea) {
  <textarea
    ...
    spellcheck="false"
    autocapitalize="off"
    value={text}
    on.input={on.edit(value)}
  ></textarea>
  <div class="under">
    <p class="hint found">
      {pasted.names.size.with_noun("address", "addresses")}
      if pasted.repeats > 0 { " · {pasted.repeats.with_noun("repeat", "repeats")} merged" }
      if not pasted.leftovers.is_empty() {
        " · " <strong class="warning">"{pasted.leftovers.size} not read"</strong>
      }
    </p>
    children()
  </div>
}
