import test_tabs { css }
import ../helpers { hinges, iddir_stove, let_time_pass, open_game, run_of, stove_given_back, text }

with test_tabs

test "the instructions give way to news of those who were sent away" {
  first = open_game([])
  expect [
    "Listen.",
    "Promise what must wait.",
    "Hand on what’s sound.",
    "Mind the lost years.",
  ].all(step => first.is_visible(step))
  tab = open_game([:close_shop])
  expect not tab.is_visible("Listen.")
  expect tab.texts(css(".news h4"))
    == ["1997 · Dawit went without", "1997 · Hirut went without", "1997 · Gizaw went without"]
  expect tab.has_text(css(".news"), "stopped looking up on Tuesdays")
}

test "Bekele's hinges wear through in 2000, but he can't afford to bring them until 2002" {
  tab = open_game([:make(hinges, [0, 1, 2, 3]), :close_shop, :close_shop, :close_shop])
  expect text(tab, "#year") == "2002" and text(tab, ".caller") == "Bekele patch · 2"
  expect tab.texts(css(".news h4")).filter(line => line.contains("Bekele"))
    == ["2000 · Bekele is making do", "1999 · Bekele: hard times, no repairs"]
}

test "busy times that began before a thing was handed on are no news of its new owner" {
  tab = open_game(stove_given_back())
  tab.click("Hand it on to Tsehay")
  let_time_pass(tab)
  expect text(tab, "#year") == "2003" and tab.is_visible("1996 · Zemzem: busy times, double wear")
  expect not tab.has_text(css(".news"), "Tsehay: busy times")
}

test "they are news if she had a stove of her own when they began" {
  tab = open_game(stove_given_back()[..5] + [:make(iddir_stove, run_of(36, 20)), :close_shop])
  expect text(tab, "#year") == "2000" and tab.is_visible("1999 · Tsehay: busy times, double wear")
}
