import test_tabs { open_tab }
import ./helpers { open_game, plane, save_of, text }
import ./rules/games

with test_tabs

// A tab that's frozen, or in the back/forward cache, doesn't hear what other tabs save.
test "a tab that slept through a whole game catches up, and doesn't erase it" {
  tab = open_game([:make(plane, [0, 1, 2])])
  tab.click("Fill with thin")
  tab.store(:local, "drum", save_of(games.whole_game(0)), is_heard: false)
  tab.click(each("Make it", "Undo"))
  expect text(tab, "#year") == "2024"
  tab.reload()
  expect text(tab, "#year") == "2024"
}

test "a caller who came back while the question was open isn't sent away by its answer" {
  first = open_game([:make(plane, [0, 1, 2])])
  first.click("Let time pass")
  open_tab("/").click("Undo")
  first.click("Send them away")
  expect text(first, "#year") == "1994" and first.is_visible("Dawit plane · 3")
}
