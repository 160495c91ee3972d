// Copies batches, and remembers who has been copied.
//
// That's remembered by person, since any edit can deal the batches out afresh. It's kept apart from
// the mailing, because undoing an edit doesn't unsend a message.
import email { Email }
import json { Json }
import storage
import widgets/toasts
import ./copier { Copier }
import ./rules/output { Style }
import ./state

data Progress is Json { copied: Set<Email> = Set() }

// A batch as it was when Copy was pressed. Only its people get marks.
pub data Outgoing { people: List<Email>, copy_to: Email? }

pub fn Outgoing.size(self) -> Int { @people.size + Int(@copy_to is not none) }

live progress = storage.slot("progress", Progress {})
live saved_style = storage.slot("style", Style {})

pub live style = @saved_style.value

// Everyone who has been copied, and those of them who are still in.
pub live marks = @progress.value.copied
pub live copied = state.planned.remaining.intersection(@marks)

// Whether some batch mixes people who've been copied with people who haven't.
pub live has_mixed_batch = state.planned.batches.any(batch => 0 < count_copied(batch) < batch.size)

// The batch that the browser wouldn't copy, while it's shown for copying by hand.
pub var refused: Outgoing? = none

pub fn count_copied(batch: [Email]) -> Int { batch.count(address => @copied.has(address)) }

pub fn text_of(batch: Outgoing) -> Text {
  output.write(batch.people, state.names, @style, copy_to: batch.copy_to)
}

pub fn set_style(chosen: Style) { @saved_style.set(chosen) }

pub action copy_batch(number: Int, batch: Outgoing) {
  queue if running

  if await Copier.write(text_of(batch)) is :copied {
    mark_copied(batch.people)
    announce("Copied batch {number} ({batch.size().with_noun("address", "addresses")}).")
  } else {
    @refused = batch
  }
}

// A pile of messages would cover the next Copy button. Only a toast with a button goes when its
// caller is stopped, which is how the latest takes the place of the one before.
action announce(message: Text) {
  restart if running

  _ = await toasts.show_with_button(message, "OK", kind: :success, duration: 5s)
}

pub fn close_refused(was_copied: Bool) {
  if @refused.take() is some(batch) and was_copied { mark_copied(batch.people) }
}

fn mark_copied(batch: [Email]) { @progress.change(it => it.copied.extend(batch)) }

pub fn set_marks(people: Set<Email>) { @progress.set(Progress { copied: people }) }

pub fn clear_marks(people: Set<Email>) { @progress.change(it => it.copied.remove_all(people)) }

pub fn subtract_copied() {
  state.subtract_copied(output.write(@copied.keys(), state.names, Style { separator: :line }))
}
