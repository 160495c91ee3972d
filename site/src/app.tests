import test_tabs { css, open_tab }
import ./helpers { headline }

with test_tabs

test "a first visit shows a worked example" {
  tab = open_tab("/")
  expect tab.texts(css(".tally"))
    == ["+20 → 20 in", "+8 → 28 in", "−2 → 26 in", "−2 → 24 in", "−1 → 23 in"]
  expect headline(tab) == "23 people in 3 batches"
}

test "every part of the page fits a phone" {
  set_time_limit(120s)
  tab = open_tab("/")
  tab.resize(360, 740)
  for name in ["Batches 3", "Teams 3", "Review 3", "Everyone 30"] {
    tab.click(name)
    expect not tab.overflows_horizontally(css("html"))
  }
}

test "the slash key goes to the search" {
  tab = open_tab("/")
  tab.press("/")
  expect tab.is_focused("Find a person")
}

test "clicking and typing at random breaks nothing" {
  set_time_limit(120s)
  open_tab("/").run_random_steps(80)
}
