import test_tabs { css }
import ./copier { Copier }
import ./helpers { at_x, batch, headline, open_with, reminder }

with test_tabs

test "each batch is copied in the style that's chosen" {
  tab = open_with(reminder("{at_x("a b c d")}, Lee, Eve <e@x.io>, f@x.io", replied: at_x("b")))
  tab.click("Copy batch 1")
  expect tab.copied() == "a@x.io; c@x.io; d@x.io"
  tab.type("Separate with", "Commas (Gmail, Apple Mail)")
  tab.click("Copy names too")
  tab.reload()
  tab.click("Copy batch 2")
  expect tab.copied() == `"Lee, Eve" <e@x.io>, f@x.io`
}

test "a copied batch is marked once, until the marks are cleared" {
  tab = open_with(reminder(at_x("a b c d e")))
  tab.click("Copy batch 2")
  tab.click("Copy batch 2")
  tab.reload()
  expect tab.texts(css(".progress")) == ["2 of 5 copied."]
  expect tab.texts(css(".batch:has(.postmark) h3")) == ["Batch 2"]
  tab.click("Clear the marks")
  expect tab.count(css(".postmark")) == 0
}

test "a reply that comes halfway through sending gets nobody missed or mailed twice" {
  tab = open_with(reminder(at_x("a b c d e f")))
  tab.click("Copy batch 1")
  expect tab.count(css(".notice")) == 0
  tab.type("People in Replied", at_x("b"))
  expect batch(tab, 1) == ["a@x.io", "c@x.io", "d@x.io"] and tab.count(css(".postmark")) == 0
  expect tab.is_visible("You’ve already copied 2 of these.")
  tab.click("Subtract the 2 copied")
  expect headline(tab) == "3 people in 1 batch" and batch(tab, 1) == ["d@x.io", "e@x.io", "f@x.io"]
  expect tab.value("People in Already sent") == "a@x.io\nc@x.io"
}

type RefusingClipboard {}

RefusingClipboard is Copier {
  fn write(self, _text: Str) -> Copier.write { :refused }
}

test "if the browser won't copy, the batch is shown to copy by hand"
    with Copier = RefusingClipboard {} {
  tab = open_with(reminder(at_x("a b")))
  tab.click("Copy batch 1")
  expect tab.value("Select it and copy it yourself") == "a@x.io; b@x.io"
  tab.click("Cancel")
  expect tab.count(css(".postmark")) == 0
  tab.click("Copy batch 1")
  tab.click("Mark as copied")
  expect tab.count(css(".postmark")) == 1
}

test "copying a batch keeps the marks of those before it" {
  tab = open_with(reminder(at_x("a b c d e f g")))
  tab.click("Copy batch 1")
  tab.click("Copy batch 3")
  expect tab.texts(css(".progress")) == ["4 of 7 copied."]
  expect tab.texts(css(".batch:has(.postmark) h3")) == ["Batch 1", "Batch 3"]
}

test "one person who'd be mailed twice, or be missed, is enough for a warning" {
  (replied, still_in) = each(("a b", 1), ("a", 2))
  tab = open_with(reminder(at_x("a b c d e f")))
  tab.click("Copy batch 1")
  tab.type("People in Replied", at_x(replied))
  expect tab.is_visible("Subtract the {still_in} copied")
}
