import test_tabs { css }
import ../helpers { open_game, plane, text }

with test_tabs

test "the ledger lists each square, and leads to its biography" {
  tab = open_game([:make(plane, [0, 1, 2]), :close_shop])
  tab.click("Ledger")
  cells = tab.texts(css("tbody td"))
  expect cells[..5] == ["A1", "wall", "in Dawit’s toy plane", "0.47 mm", "1"]
  expect cells[15..20] == ["D1", "wall", "in stock", "0.80 mm", "0"]
  tab.click("B1")
  expect text(tab, ".subject h2") == "B1: 1 life"
}
