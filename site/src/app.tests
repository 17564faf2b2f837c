import test_tabs { css, open_tab }
import ./helpers { open_game, text }
import ./rules/games

with test_tabs

test "the whole drum is in stock at first" {
  tab = open_tab("/")
  expect tab.texts(css(".tally p")) == ["96 in stock + 0 in objects + 0 waste = 96 squares"]
  expect tab.count(css(".square")) == 96
  expect tab.is_visible("L6, 0.55 mm, in stock") and tab.is_visible("Lid 1, 1.20 mm, in stock")
}

test "nine customers want more than there is" {
  tab = open_tab("/")
  expect tab.is_visible("106 squares wanted, 96 in stock")
  expect tab.texts(css(".caller"))[..3]
    == ["Almaz tray · 12", "Dawit plane · 3", "Zemzem stove · 20"]
}

test "the page asks before it sends anyone away, and Undo brings them back after a reload" {
  tab = open_tab("/")
  tab.click("Let time pass")
  tab.click("Keep working")
  expect tab.texts(css("#year")) == ["1994"] and tab.is_disabled("Undo")
  tab.click("Let time pass")
  tab.click("Send them away")
  tab.reload()
  expect tab.texts(css("#year")) == ["1997"]
  expect tab.texts(css(".caller")) == ["Hirut tray · 12", "Gizaw lorry · 6"]
  tab.click("Undo")
  expect tab.texts(css("#year")) == ["1994"]
}

test "a careful game leaves a square with nine lives to follow" {
  tab = open_game(games.whole_game(0))
  tab.click("Biography")
  tab.click("Follow the longest-lived square")
  expect text(tab, ".subject h2").ends_with(": 9 lives") and tab.count(css(".subject li")) == 9
}
