// Moves are saved as they're made, and Undo takes them back.
import test_tabs { css }
import ../helpers { lamp_given_back, loom_lamp, open_game, press_squares, save_of, text, tray }

with test_tabs

test "a promise is saved, and undoing it brings back its caller with their chalk" {
  tab = open_game([])
  press_squares(tab, "A1, B1")
  tab.click("Promise it")
  expect tab.stored(:local, "drum") == save_of([:promise(tray)]) and tab.is_focused(css("#counter"))
  tab.click("Next: Dawit")
  tab.click("Undo")
  expect text(tab, "#counter, .count") == "Almaz’s coffee tray | 2 of 12 squares chalked"
  expect tab.count(css(".promises li")) == 0 and tab.is_enabled("Promise it")
}

test "handing on is saved, and Undo puts the thing back on the bench" {
  tab = open_game(lamp_given_back(74))
  tab.click("Hirut returns lamp")
  tab.click("Hand it on to Gizaw")
  expect tab.stored(:local, "drum") == save_of(lamp_given_back(74) + [:hand_on(2, loom_lamp)])
  tab.reload()
  expect tab.is_visible("Gizaw served") and tab.is_visible("Lid 3, 0.93 mm, in Gizaw’s loom lamp")
  tab.click("Undo")
  expect text(tab, "#counter") == "Hirut’s homework lamp" and tab.is_visible("Hand it on to Gizaw")
  expect tab.is_visible("Hirut returns lamp") and tab.is_visible("Gizaw lamp · 4")
}
