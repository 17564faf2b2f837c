import test_tabs { BrowserTab, css }
import ../helpers { open_game, press_squares, text }

with test_tabs

// Nobody has been served. Gizaw is busy this year and the next, and Hirut isn't.
fn open_2006() -> BrowserTab { open_game(List.filled(4, :close_shop)) }

fn chalk_rows(tab: BrowserTab, rows: [Int]) {
  for row in rows {
    for column in "ABCDEFGHIJ".chars { press_squares(tab, "{column}{row}") }
  }
}

test "a stove that's back early after two busy years isn't said to last" {
  tab = open_2006()
  tab.click("Gizaw stove · 20")
  chalk_rows(tab, [3, 4])
  expect text(tab, "#year") == "2006"
  expect text(tab, ".forecast")
    == "It may wear through early, in 2008 at this pace, or 2010 at steady use."
}
