import test_tabs { BrowserTab, css }
import ../helpers { at_x, copy_of, headline, open_with }
import ../rules/mailing { Mailing }
import ../rules/reminder { reminder }

with test_tabs

test "the batch size sets the batches" {
  tab = open_with(reminder(at_x("a b c d e")))
  expect tab.texts(css(".fill")) == ["3 of 3", "2 of 3"]
  tab.type("Batch size", "2")
  expect tab.texts(css(".fill")) == ["2 of 2", "2 of 2", "1 of 2"]
  expect headline(tab) == "5 people in 3 batches"
}

test "a size that makes no sense is refused, and put back on leaving the field" {
  tab = open_with(reminder(at_x("a b c d e")))
  tab.type("Batch size", each("", "0", "-2", "2.5"))
  expect tab.is_visible("Enter a whole number, 1 or more. The batch size is still 3.")
  tab.focus("People in Invited")
  expect tab.value("Batch size") == "3" and tab.texts(css(".fill")) == ["3 of 3", "2 of 3"]
}

test "the page says so when everyone has been left out" {
  tab = open_with(reminder(at_x("a"), replied: at_x("a")))
  expect tab.is_visible("Everyone who was added has been left out, so there’s nobody to send to.")
}

test "a long mailing's batches are in pages, and copying them all reaches everyone once" {
  set_time_limit(120s)
  everyone = List.filled_by(605, number => Text("p{number}@x.io"))
  tab = open_with(Mailing { ..reminder(everyone.join(", ")), limit: 50 })
  var copies = List<Text>()
  for number in 1..=13 {
    if number == 13 { tab.click("Page 2") }
    copies.push(copy_of(tab, number) else "")
  }

  expect copies.join("; ") == everyone.join("; ")
  expect tab.texts(css(".batch h3")) == ["Batch 13"]
  tab.type("Batch size", "600")
  expect tab.texts(css(".fill")) == ["600 of 600", "5 of 600"]
}

// Opens a mailing of 26 batches of two, copies the first page of them, and turns to the second.
fn open_on_second_page() -> BrowserTab {
  everyone = List.filled_by(52, number => Text("p{number}@x.io"))
  tab = open_with(Mailing { ..reminder(everyone.join(", ")), limit: 2 })
  for number in 1..=12 { tab.click("Copy batch {number}") }
  tab.click("Page 2")
  tab
}

test "subtracting the copied doesn't move people to an earlier page unnoticed" {
  set_time_limit(120s)
  tab = open_on_second_page()
  tab.type("People in Replied", "p0@x.io")
  tab.click("Subtract the 23 copied")
  expect tab.texts(css(".batch h3")) == ["Batch 13", "Batch 14"]
  expect tab.texts(css(".skipped")) == ["Earlier pages have 12 batches still to copy."]
}

type Change = nothing | reply | smaller_batches | larger_batches | marks_cleared

test "whatever has changed, a later page counts the earlier batches that are still to copy" {
  set_time_limit(120s)
  tab = open_on_second_page()
  change = each(Change.all)
  match change {
    :nothing => {}
    :reply => tab.type("People in Replied", "p0@x.io")
    :smaller_batches => tab.type("Batch size", "1")
    :larger_batches => tab.type("Batch size", "3")
    :marks_cleared => for name in ["Clear the marks", "Clear"] { tab.click(name) }
  }

  warnings = tab.texts(css(".skipped"))
  tab.click("Page 1")
  to_copy = tab.count(css(".batch:not(:has(.postmark))"))
  sentence = "Earlier pages have {to_copy.with_noun("batch", "batches")} still to copy."
  expect warnings == if to_copy == 0 { [] } else { [sentence] }
  expect tab.count(css(".skipped")) == 0
}
