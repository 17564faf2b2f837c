import test_tabs { css }
import ../helpers { hinges, lamp, open_game, text }

with test_tabs

test "each household's chapters say how its orders have gone" {
  tab = open_game([
    :make(hinges, [64, 65, 66, 67]),
    :make(lamp, [0, 1, 2, 3]),
    :close_shop,
    :patch(0, [72, 73]),
  ])
  tab.click("Households")
  expect text(tab, "#home-hirut h3")
    == "1994: the homework lamp seen through | 1997: the college trunk at your stall"
  expect text(tab, "#home-dawit h3") == "1994: the toy plane went without"
  expect text(tab, "#home-almaz h3") == "1994: the coffee tray sent away"
  expect text(tab, "#home-bekele h3") == "1994: the shutter hinges in use"
  expect text(tab, "#home-bekele .events") == "Made 1994 · back with a hole 1997 · patched 1997"
  expect tab.has_text(css("#home-hirut"), "I passed!")
  tab.click(css("#home-bekele summary"))
  earlier = tab.texts(css("#home-bekele details p"))
  expect earlier.size == 2 and earlier[0].contains("bootlace") and earlier[1].contains("minor key")
  expect (tab.count(css("#home-bekele .plate")), tab.count(css("#home-dawit .plate"))) == (4, 0)
}
