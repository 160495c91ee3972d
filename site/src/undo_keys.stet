// The keys for undo and redo, wherever the caret is.
//
// The browser keeps one history for all the fields, and it has none of the changes that the page
// makes itself. Left alone, it would skip those and take back something earlier. So a field that's
// part of the mailing has the attribute `data-in-mailing`, and uses the page's history. In any
// other, such as the search, the browser may only take back what's been typed since it got the
// focus.
import browser
import widgets/shortcuts { Command }
import ./state { Direction }

const commands = [
  Command { id: Direction.undo, label: "Undo", keys: "mod+z" },
  Command { id: Direction.redo, label: "Redo", keys: "mod+shift+z" },
]

var listener = shortcuts.Listener()
var text_at_focus = ""

pub fn note_focus() { @text_at_focus = focused_text() }

pub fn press(key: KeyEvent) {
  // The listener doesn't take these keys from a text field.
  if @listener.press(key, commands) is some(direction) {
    state.undo_or_redo(direction)
  } else if is_in_mailing() and direction_in_field(key) is some(direction) {
    key.prevent_default()
    go_from_field(direction)
  }
}

// In a field, the browser has Ctrl+Y for redo as well.
fn direction_in_field(key: KeyEvent) -> Direction? {
  keys = try shortcuts.keys_of(key)
  if keys == "mod+y" and key.ctrl { return :redo }
  commands.first_where(command => command.keys == keys)?.id
}

// The browser asks before it undoes anything, whether for a key or for its own menus.
pub fn before_input(input: TextEvent) {
  direction: Direction = match input.input_type {
    "historyUndo" => :undo
    "historyRedo" => :redo
    else => return separate_paste(input)
  }

  is_here = browser.event_of(input.handle)?.target?.as<Element>() == document.active_element
  is_recent = direction == :redo or focused_text() != @text_at_focus
  if is_here and is_recent and not is_in_mailing() { return }
  input.prevent_default()
  if is_in_mailing() { go_from_field(direction) }
}

// A paste is a change of its own, so this is called both before and after one.
pub fn separate_paste(input: TextEvent) {
  if input.input_type is "insertFromPaste" | "insertFromDrop" { state.end_typing() }
}

action go_from_field(direction: Direction) {
  overlap if running

  box = document.active_element?.as<HTMLTextAreaElement>()
  earlier = box?.value else ""
  state.undo_or_redo(direction)

  // Otherwise the caret could be left in the middle of somebody's address.
  await next_draw()
  if box is some(list) and list.value != earlier {
    Window.place_caret(list.id, up_to_last_difference(list.value, earlier))
  }
}

fn up_to_last_difference(text: Str, other: Str) -> Text {
  start = text.common_prefix(other).size
  text[..text.size - text[start..].common_suffix(other[start..]).size]
}

fn is_in_mailing() -> Bool {
  document.active_element?.has_attribute("data-in-mailing") else false
}

fn focused_text() -> Text {
  document.active_element?.as<HTMLInputElement>()?.value else ""
}
