import test_tabs { css }
import ../helpers { at_x, headline, open_with, reminder }

with test_tabs

test "the batch size sets the batches" {
  tab = open_with(reminder(at_x("a b c d e")))
  expect tab.texts(css(".fill")) == ["3 of 3", "2 of 3"]
  tab.type("Batch size", "2")
  expect tab.texts(css(".fill")) == ["2 of 2", "2 of 2", "1 of 2"]
  expect headline(tab) == "5 people in 3 batches"
}

test "a size that makes no sense is refused, and put back on leaving the field" {
  tab = open_with(reminder(at_x("a b c d e")))
  tab.type("Batch size", each("", "0", "-2", "2.5"))
  expect tab.is_visible("Enter a whole number, 1 or more. The batch size is still 3.")
  tab.focus("People in Invited")
  expect tab.value("Batch size") == "3" and tab.texts(css(".fill")) == ["3 of 3", "2 of 3"]
}

test "the page says so when everyone has been left out" {
  tab = open_with(reminder(at_x("a"), replied: at_x("a")))
  expect tab.is_visible("Everyone who was added has been left out, so there’s nobody to send to.")
}
