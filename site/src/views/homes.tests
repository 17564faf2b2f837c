import test_tabs { css }
import ../helpers {
  hinges, iddir_stove, lamp, lamp_given_back, loom_lamp, open_game, press_squares, run_of,
  stove_given_back, text,
}

with test_tabs

test "each household's chapters say how its orders have gone" {
  tab = open_game([
    :make(hinges, [64, 65, 66, 67]),
    :make(lamp, [0, 1, 2, 3]),
    :close_shop,
    :patch(0, [72, 73]),
  ])
  tab.click("Households")
  expect text(tab, "#home-hirut h3")
    == "1994: the homework lamp seen through | 1997: the college trunk at your stall"
  expect text(tab, "#home-dawit h3") == "1994: the toy plane went without"
  expect text(tab, "#home-almaz h3") == "1994: the coffee tray sent away"
  expect text(tab, "#home-bekele h3") == "1994: the shutter hinges in use"
  expect text(tab, "#home-bekele .events") == "Made 1994 · back with a hole 1997 · patched 1997"
  expect tab.has_text(css("#home-hirut"), "I passed!")
  tab.click(css("#home-bekele summary"))
  earlier = tab.texts(css("#home-bekele details p"))
  expect earlier.size == 2 and earlier[0].contains("bootlace") and earlier[1].contains("minor key")
  expect (tab.count(css("#home-bekele .plate")), tab.count(css("#home-dawit .plate"))) == (4, 0)
}

test "a second-hand thing's chapter says whom it came from, and the old owner keeps theirs" {
  tab = open_game(lamp_given_back(74) + [:hand_on(2, loom_lamp)])
  tab.click("Households")
  expect text(tab, "#home-gizaw h3")
    == "1994: the shawl sign seen through | 1997: the loom lamp in use"
  expect text(tab, ".provenance") == "It came second-hand from Hirut in 1997."
  expect text(tab, "#home-gizaw .events") == "Made 1994 · given back 1997 | Second-hand 1997"
  expect text(tab, "#home-hirut h3").starts_with("1994: the homework lamp seen through")
  expect text(tab, "#home-hirut .events") == "Made 1994 · given back 1997 · handed on 1997"
}

// The lamp's squares average 1.00 mm when it's new, and 0.90 when Gizaw gets it.
test "what a household makes of a thing goes by its thickness when they get it" {
  tab = open_game(lamp_given_back(12) + [:hand_on(2, loom_lamp)])
  tab.click("Households")
  tab.click(css("#home-hirut .chapter:first-of-type summary"))
  expect tab.has_text(css("#home-hirut"), "too heavy to knock over")
  expect tab.has_text(css("#home-gizaw"), "just wide enough for two hands")
}

test "each chapter draws the thing as it came, so only the second has the patch" {
  tab = open_game(stove_given_back() + [:hand_on(0, iddir_stove)])
  tab.click("Households")
  patch = ".plate[data-square=\"Lid 1\"]"
  expect (tab.count(css("#home-zemzem {patch}")), tab.count(css("#home-tsehay {patch}"))) == (0, 1)
  expect tab.count(css("#home-tsehay .plate")) == 20
}

test "a thing that's remade has one chapter, and is a second life for the squares that it kept" {
  tab = open_game([:make(hinges, run_of(64, 4)), :close_shop])
  for control in ["Bekele patch · 2", "Take it apart"] { tab.click(control) }
  press_squares(tab, "G6, H6, Lid 1, Lid 2")
  for control in ["Make it", "Households"] { tab.click(control) }
  expect text(tab, "#home-bekele .events")
    == "Made 1994 · back with a hole 1997 · taken apart 1997 · Made 1997"
  expect text(tab, "#home-bekele s, #home-bekele .years-lost") == "1997 | 1 of 9 years lost so far"
  tab.click("Biography")
  press_squares(tab, "G6")
  expect text(tab, ".subject .story").ends_with("at 0.47 mm.")
  expect text(tab, ".subject h2, .subject li")
    == "G6: 2 lives | Bekele’s shutter hinges 1994 to 1997 | Bekele’s shutter hinges since 1997"
}
