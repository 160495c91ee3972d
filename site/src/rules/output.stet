// Writes recipients in a form that a mail program will take.
import email { Email }
import json { Json }

pub table Separator | text: Str | label: Str {
  semicolon         | "; "      | "Semicolons (Outlook)"
  comma             | ", "      | "Commas (Gmail, Apple Mail)"
  line              | "\n"      | "New lines"
}

pub Separator is Json

pub data Style is Json { separator: Separator = :semicolon, has_names: Bool = false }

// The sender's copy goes last, and never has a name.
pub fn write(
  addresses: [Email],
  names: Map<Email, Text>,
  style: Style,
  copy_to: Email? = none,
) -> Text {
  var recipients = addresses.map(
    address => recipient(address, if style.has_names { names.get(address) else "" } else { "" })
  )
  if copy_to is some(sender) { recipients.push("{sender}") }
  recipients.join(style.separator.text)
}

// Mail programs disagree about escapes, so whatever would need one is left out of the name.
fn recipient(address: Email, name: Str) -> Text {
  safe_name = name.replace("\"", "").replace("\\", "")
  if safe_name.is_blank() { "{address}" } else { "\"{safe_name}\" <{address}>" }
}
