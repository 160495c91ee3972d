import test_tabs { BrowserTab, css, open_tab, wait }
import ./copier { Copier }
import ./helpers { at_x, batch, copy_of, headline, never_send_box, open_reminder, open_with }
import ./rules/mailing { Mailing, StepDraft }
import ./rules/reminder { reminder }

with test_tabs

test "each batch is copied in the style that's chosen" {
  tab = open_with(reminder("{at_x("a b c d")}, Lee, Eve <e@x.io>, f@x.io", replied: at_x("b")))
  expect copy_of(tab, 1) == "a@x.io; c@x.io; d@x.io"
  tab.type("Separate with", "Commas (Gmail, Apple Mail)")
  tab.click("Copy names too")
  tab.reload()
  expect copy_of(tab, 2) == `"Lee, Eve" <e@x.io>, f@x.io`
}

test "a spreadsheet's other columns aren't shown or copied as names" {
  tab = open_reminder(
    "ann@firm.com\tAnn Lee\tOn sick leave\nBo\tChan\tSales\t52000\tbo@firm.com\nCy Day\tcy@firm.com\tReports to\tdee@firm.com"
  )
  tab.click("Copy names too")
  expect copy_of(tab, 1)
    == `"Ann Lee" <ann@firm.com>; "Bo Chan" <bo@firm.com>; "Cy Day" <cy@firm.com>; dee@firm.com`
  expect batch(tab, 1) == ["Ann Lee", "Bo Chan", "Cy Day", "dee@firm.com"]
}

test "only the latest copy has a message, which names its batch and goes by itself" {
  tab = open_with(reminder(at_x("a b c d")))
  tab.click("Copy batch 2")
  expect tab.is_visible("Copied batch 2 (1 address).")
  tab.click("Copy batch 1")
  expect tab.count(css(".toast")) == 1 and tab.is_visible("Copied batch 1 (3 addresses).")
  if each(true, false) { wait(6s) } else { tab.click("OK") }
  expect tab.count(css(".toast")) == 0
}

test "a copied batch is marked once, until the marks are cleared" {
  tab = open_with(reminder(at_x("a b c d e")))
  tab.click("Copy batch 2")
  tab.click("Copy batch 2")
  tab.reload()
  expect tab.texts(css(".progress")) == ["2 of 5 copied."]
  expect tab.texts(css(".batch:has(.postmark) h3")) == ["Batch 2"]
  tab.click("Clear the marks")
  tab.click("Clear")
  expect tab.count(css(".postmark")) == 0
}

test "clearing the marks asks first, and Cancel changes nothing" {
  tab = open_with(Mailing { ..reminder("ann@firm.com, bo@firm.com, cy@firm.com"), limit: 2 })
  tab.click("Copy batch 1")
  tab.click("Clear the marks")
  expect tab.is_visible("Clear 2 marks?")
  if each(true, false) { tab.click("Cancel") } else { tab.press("escape") }
  expect tab.texts(css(".progress")) == ["2 of 3 copied."]
  tab.click("Clear the marks")
  tab.click("Clear")
  expect tab.count(css(".postmark, .progress")) == 0
}

test "the question counts the marks of people who've since been left out, as those go too" {
  tab = open_with(reminder(at_x("a b c d")))
  tab.click("Copy batch 1")
  tab.type("People in Replied", at_x("a"))
  tab.click("Clear the marks")
  expect tab.is_visible("Clear 3 marks?")
  expect tab.has_text(css("dialog"), "This includes 1 address no longer in a batch.")
  tab.click("Clear")
  tab.type("People in Replied", "")
  expect tab.count(css(".progress")) == 0
}

test "marks that another tab makes while the question is open aren't cleared" {
  first = open_with(reminder(at_x("a b c d")))
  second = open_tab("/")
  first.click("Copy batch 1")
  first.click("Clear the marks")
  second.click("Copy batch 2")
  first.click("Clear")
  for tab in [first, second] { expect tab.texts(css(".progress")) == ["1 of 4 copied."] }
}

test "a reply that comes halfway through sending gets nobody missed or mailed twice" {
  tab = open_with(reminder(at_x("a b c d e f")))
  tab.click("Copy batch 1")
  expect tab.count(css(".notice")) == 0
  tab.type("People in Replied", at_x("b"))
  expect batch(tab, 1) == ["a@x.io", "c@x.io", "d@x.io"] and tab.count(css(".postmark")) == 0
  expect tab.is_visible("You’ve already copied 2 of these.")
  tab.click("Subtract the 2 copied")
  expect headline(tab) == "3 people in 1 batch" and batch(tab, 1) == ["d@x.io", "e@x.io", "f@x.io"]
  expect tab.value("People in Already sent") == "a@x.io\nc@x.io"
}

type RefusingClipboard {}

RefusingClipboard is Copier {
  fn write(self, _text: Str) -> Copier.write { :refused }
}

test "if the browser won't copy, the batch is shown to copy by hand"
    with Copier = RefusingClipboard {} {
  tab = open_with(reminder(at_x("a b")))
  tab.click("Copy batch 1")
  expect tab.value("Select it and copy it yourself") == "a@x.io; b@x.io"
  tab.click("Cancel")
  expect tab.count(css(".postmark")) == 0
  tab.click("Copy batch 1")
  tab.click("Mark as copied")
  expect tab.count(css(".postmark")) == 1
}

test "the text to copy by hand ends with the sender's copy, which gets no mark"
    with Copier = RefusingClipboard {} {
  tab = open_with(Mailing { ..reminder(at_x("a b")), copy_to: "pat@x.io" })
  tab.click("Copy batch 1")
  expect tab.value("Select it and copy it yourself") == "a@x.io; b@x.io; pat@x.io"
  tab.click("Mark as copied")
  tab.click("Clear the marks")
  expect tab.is_visible("Clear 2 marks?")
}

test "copying a batch keeps the marks of those before it" {
  tab = open_with(reminder(at_x("a b c d e f g")))
  tab.click("Copy batch 1")
  tab.click("Copy batch 3")
  expect tab.texts(css(".progress")) == ["4 of 7 copied."]
  expect tab.texts(css(".batch:has(.postmark) h3")) == ["Batch 1", "Batch 3"]
}

test "one person who'd be mailed twice, or be missed, is enough for a warning" {
  (replied, still_in) = each(("a b", 1), ("a", 2))
  tab = open_with(reminder(at_x("a b c d e f")))
  tab.click("Copy batch 1")
  tab.type("People in Replied", at_x(replied))
  expect tab.is_visible("Subtract the {still_in} copied")
}

// Copies the first two of three addresses, subtracts them, and then fixes gmial.com.
fn open_after_bounce(invited: Str = "ann@gmial.com, bo@firm.com, cy@firm.com") -> BrowserTab {
  steps = [StepDraft { id: 1, operation: :add, name: "Invited", text: invited }]
  tab = open_with(Mailing { steps, limit: 2 })
  tab.click("Copy batch 1")
  tab.type("Batch size", "3")
  tab.click("Subtract the 2 copied")
  tab.click("Review 1")
  tab.click("Fix gmial.com")
  tab.click("Batches 1")
  tab
}

test "someone whose copy bounced is in a batch once their typo is fixed" {
  tab = open_after_bounce()
  if each(false, true) { tab.reload() }
  expect headline(tab) == "2 people in 1 batch"
  expect batch(tab, 1) == ["ann@gmail.com", "cy@firm.com"]
  expect tab.count(css(".postmark, .progress, .notice")) == 0
  expect tab.texts(css(".step .tally")) == ["+3 → 3 in", "−1 → 2 in"]
  expect tab.is_visible("Review 0")
  tab.click("Everyone 3")
  expect tab.texts(css("tbody td")).chunks(4).list().map(row => row.join("|")) == [
    "ann@gmail.com|In|1|Added by “Invited”",
    "bo@firm.com|Out||Subtracted by “Already sent”",
    "cy@firm.com|In|1|Added by “Invited”",
  ]
  tab.click("ann@gmail.com")
  expect tab.texts(css(".answer > *")) == ["In batch 1", "Added by “Invited”"]
  expect tab.texts(css(".trail .badge")) == ["In", "Still in", "Still in"]
  expect tab.texts(css(".remark")) == ["Typed as ann@gmial.com on Invited, which you fixed."]
}

test "after a bounce, the fix still reaches an ordinary step and the never-send list" {
  tab = open_after_bounce()
  tab.click("Subtract…")
  tab.type(each("People in Step 3", never_send_box), "ann@gmial.com")
  expect headline(tab) == "1 person in 1 batch" and batch(tab, 1) == ["cy@firm.com"]
}

test "someone who was copied under both spellings stays out once the typo is fixed" {
  tab = open_after_bounce(invited: "ann@gmial.com, ann@gmail.com, cy@firm.com")
  expect headline(tab) == "1 person in 1 batch" and batch(tab, 1) == ["cy@firm.com"]
}

const exact_note =
  "Typo fixes don’t reach this step. It takes out exactly the addresses written here."

test "fixes reach the step of the copied only while it's set to Add or Keep only" {
  (operation, expected) = each(
    ("Add", "ann@gmail.com bo@firm.com cy@firm.com"),
    ("Keep only", "ann@gmail.com bo@firm.com"),
  )
  tab = open_after_bounce()
  tab.type("What Already sent does", operation)
  expect batch(tab, 1).join(" ") == expected and not tab.is_visible(exact_note)
  tab.reload()
  tab.type("What Already sent does", "Subtract")
  expect batch(tab, 1) == ["ann@gmail.com", "cy@firm.com"] and tab.is_visible(exact_note)
}

test "the step of the copied stays exact through a rename, an edit, a move and a reload" {
  tab = open_after_bounce()
  tab.click("Add…")
  tab.type("People in Step 3", "di@firm.com, ed@firm.com")
  tab.type("Name of step 2", "Monday")
  tab.type("People in Monday", "di@firm.com, Ann <ann@gmial.com>, bo@firm.com")
  tab.focus(css("li:has(.subtract) > button"))
  for key in ["space", "down", "space"] { tab.press(key) }
  tab.reload()
  expect tab.texts(css(".step .tally")) == ["+3 → 3 in", "+2 → 5 in", "−2 → 3 in"]
  expect batch(tab, 1) == ["ann@gmail.com", "cy@firm.com", "ed@firm.com"]
  expect tab.texts(css(".exact")) == [exact_note]
}

test "a fixed typo that only the step of the copied still has is nobody" {
  tab = open_after_bounce()
  tab.type("People in Invited", "bo@firm.com, cy@firm.com")
  expect tab.is_visible("Review 0") and tab.is_visible("Everyone 2")
  tab.type("Find a person", "ann")
  expect tab.is_visible("No address matches. A name with no address goes to Review.")
}

test "taking the fix back subtracts the typo that was copied" {
  tab = open_after_bounce()
  tab.click("Review 0")
  tab.click("Take back the fix for ann@gmial.com")
  expect tab.texts(css(".typo .hint")) == ["ann@gmial.com, on Invited and Already sent"]
  expect headline(tab) == "1 person in 1 batch"
}

const saved_by_first_layout = `
  {"steps": [
    {"id": 1, "operation": "add", "name": "Invited", "text": "ann@gmial.com, bo@x.io, cy@x.io"},
    {"id": 2, "operation": "subtract", "name": "Already sent", "text": "ann@gmial.com\nbo@x.io"}],
  "never_send": "", "teams": [], "limit": 3, "trusted_domains": [], "settled": [],
  "corrections": {"fixes": {"ann@gmial.com": "ann@gmail.com"}}, "is_example": false}
  `

test "an Already sent step that was saved in the first layout stays ordinary" {
  tab = open_tab("/")
  tab.store(:local, "mailing", saved_by_first_layout)
  tab.reload()
  expect headline(tab) == "1 person in 1 batch" and batch(tab, 1) == ["cy@x.io"]
  expect not tab.is_visible(exact_note)
}
