import test_tabs { css, open_tab }
import ./helpers { headline }

with test_tabs

test "a first visit shows a worked example" {
  tab = open_tab("/")
  expect tab.texts(css(".tally"))
    == ["+20 → 20 in", "+8 → 28 in", "−2 → 26 in", "−2 → 24 in", "−1 → 23 in"]
  expect headline(tab) == "23 people in 3 batches"
}
