// Drags across the drum that never end. They all need Chromium.
import test_tabs { BrowserTab, css }
import ../helpers { open_game, square, text }

with test_tabs

fn open_wide() -> BrowserTab {
  tab = open_game([])
  tab.resize(1366, 900)
  tab
}

fn drag_and_hold(tab: BrowserTab) {
  tab.point_at(css(square("A1")), 10, 10)
  tab.pointer_down()
  tab.point_at(css(square("L1")), 10, 10)
}

test "a drag is given up when the Workshop is left by the keyboard" {
  set_time_limit(5m)
  tab = open_wide()
  drag_and_hold(tab)
  expect text(tab, ".count") == "12 of 12 squares chalked"
  tab.press_in("Workshop", "right")
  tab.pointer_up()
  expect tab.count(css(".sheet")) == 0
  tab.click("Workshop")
  expect text(tab, ".count") == "0 of 12 squares chalked"
  tab.drag(css(square("A1")), css(square("L1")))
  tab.click("Make it")
  expect tab.is_visible("Almaz served") and text(tab, "span.stock") == "84 in stock"
}

// The page hears a press, but no button is down when the mouse next moves.
test "chalk doesn't follow a mouse that was let go unheard" {
  set_time_limit(5m)
  tab = open_wide()
  tab.hover(css(square("A1")))
  tab.fire_event(css(square("A1")), "pointerdown")
  expect text(tab, ".count") == "1 of 12 squares chalked"
  tab.hover(css(square("L1")))
  expect text(tab, ".count") == "0 of 12 squares chalked"
}
