import test_tabs { css }
import ../helpers { open_game, run_of, text, tray }
import ../rules/games

with test_tabs

test "Almaz returns a tray and orders a pan, and stands in the street once" {
  tab = open_game([:promise(tray), :close_shop, :make(tray, run_of(12, 12)), :close_shop])
  expect text(tab, ".caller") == "Almaz returns tray | Almaz pan · 6 | Zemzem pan · 6"
  expect tab.count(css(".queue .portrait")) == 2
  tab.click("Almaz pan · 6")
  expect text(tab, "#counter") == "Almaz’s roasting pan"
}

test "a figure stands over both of its tags, and the round still begins with the metal that's back" {
  set_time_limit(5m)
  tab = open_game(games.whole_game(0)[..9])
  expect text(tab, ".caller")
    == "Dawit returns plane | Hirut returns lamp | Hirut trunk · 18 | Gizaw returns sign | Gizaw lamp · 4"
  (figures, tags) = (tab.bounding_boxes(css(".figure")), tab.bounding_boxes(css(".caller")))
  expect figures.size == 3 and tags.all(tag => tag.y == tags[0].y)
  for (figure, second_tag) in [(figures[1], tags[2]), (figures[2], tags[4])] {
    expect (figure.x + figure.width / 2.0 - second_tag.x).abs() < 3.0
  }

  for control in ["Next: Hirut", "Next: Gizaw"] { tab.click(control) }
  expect text(tab, "#counter") == "Gizaw’s shawl sign"
}
