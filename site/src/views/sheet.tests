// Drags across the drum, and how they end. These all need Chromium.
import test_tabs { BrowserTab, css }
import ../helpers { open_game, press_squares, run_of, save_of, square, text, tray }

with test_tabs

fn open_wide() -> BrowserTab {
  tab = open_game([])
  tab.resize(1366, 900)
  tab
}

fn drag_and_hold(tab: BrowserTab) {
  tab.point_at(css(square("A1")), 10, 10)
  tab.pointer_down()
  tab.point_at(css(square("L1")), 10, 10)
}

test "a drag is given up when the Workshop is left by the keyboard" {
  set_time_limit(5m)
  tab = open_wide()
  drag_and_hold(tab)
  expect text(tab, ".count") == "12 of 12 squares chalked"
  tab.press_in("Workshop", "right")
  tab.pointer_up()
  expect tab.count(css(".sheet")) == 0
  tab.click("Workshop")
  expect text(tab, ".count") == "0 of 12 squares chalked"
  tab.drag(css(square("A1")), css(square("L1")))
  tab.click("Make it")
  expect tab.is_visible("Almaz served") and text(tab, "span.stock") == "84 in stock"
}

// The page hears a press, but no button is down when the mouse next moves.
test "chalk doesn't follow a mouse that was let go unheard" {
  set_time_limit(5m)
  tab = open_wide()
  tab.hover(css(square("A1")))
  tab.fire_event(css(square("A1")), "pointerdown")
  expect text(tab, ".count") == "1 of 12 squares chalked"
  tab.hover(css(square("L1")))
  expect text(tab, ".count") == "0 of 12 squares chalked"
}

type Mishap =
  | escape
  | focus_leaves
  | screen_changes
  | drum_goes
  | pointer_is_lost
  | mouse_moves_on
  | mouse_leaves
  | touch_is_canceled

// Starts a drag on A1, which changes the count, and never finishes it.
fn interrupt_drag(tab: BrowserTab, mishap: Mishap) {
  (first, count) = (css(square("A1")), text(tab, ".count"))
  match mishap {
    :mouse_moves_on | :mouse_leaves => {
      tab.hover(first)
      tab.fire_event(first, "pointerdown")
    }
    :touch_is_canceled => tab.finger_down(first, 10, 10)
    else => drag_and_hold(tab)
  }

  expect text(tab, ".count") != count
  match mishap {
    :escape => tab.press("escape")
    :focus_leaves => tab.press("shift+tab")
    :screen_changes => for (screen, key) in [("Workshop", "right"), ("Households", "left")] {
      tab.press_in(screen, key)
    }
    :drum_goes => for save in ["broken save", save_of([])] { tab.store(:local, "drum", save) }
    :pointer_is_lost => tab.fire_event(css(".sheet"), "lostpointercapture")
    :mouse_moves_on => tab.hover(css(square("L1")))
    :mouse_leaves => tab.hover(css("h1"))
    :touch_is_canceled => tab.cancel_touch()
  }
}

test "however a drag is cut short, the chalk is as it was, and what's shown is what gets made" {
  set_time_limit(5m)
  mishap = Mishap.all[each(0..Mishap.all.size)]

  // A drag that starts on chalk rubs it out, and any other adds some.
  first = each(0, 1)
  tab = open_wide()
  chalked = run_of(first, 11)
  press_squares(tab, chalked.map(drum.name_of).join(","))
  interrupt_drag(tab, mishap)
  expect text(tab, ".count") == "11 of 12 squares chalked"
  press_squares(tab, "A3")
  tab.press_in("Make it", "enter")
  expect tab.stored(:local, "drum") == save_of([:make(tray, chalked + [24])])
}

test "a drag that does end still counts, by mouse or finger, even if it has left the drum" {
  set_time_limit(5m)
  tab = open_wide()
  if each(false, true) {
    tab.finger_down(css(square("A1")), 10, 10)
    for x in [200, 700] { tab.finger_move(css(".sheet"), F64(x), 10) }
    tab.finger_up()
  } else {
    drag_and_hold(tab)
    tab.point_at(css(".sheet"), 700, 10)
    tab.pointer_up()
  }

  tab.click("Make it")
  expect tab.stored(:local, "drum") == save_of([:make(tray, run_of(0, 12))])
}

test "a drag in the Biography follows the square that it began on, and leaves the chalk alone" {
  set_time_limit(5m)
  tab = open_wide()
  press_squares(tab, "A1, B1")
  tab.click("Biography")
  tab.drag(css(square("C2")), css(square("F4")))
  expect text(tab, ".subject h2") == "C2: 0 lives"
  expect tab.count(css(".square[aria-pressed=true]")) == 1
  tab.click("Workshop")
  expect text(tab, ".count") == "2 of 12 squares chalked"
}

test "a drag that's left unfinished in the Biography never shows as chalk" {
  set_time_limit(5m)
  tab = open_wide()
  press_squares(tab, "A1, B1")
  tab.click("Biography")
  tab.finger_down(css(square("C2")), 10, 10)
  two = "2 of 12 squares chalked"
  always(
    () => tab.texts(css(".count")).all(count => count == two),
    () => {
      tab.press_in("Biography", "home")
      tab.finger_up()
    },
  )

  expect text(tab, ".count") == two
}

test "a finger's drag outlasts an Undo that's pressed with the keys" {
  set_time_limit(5m)
  tab = open_game([:close_shop])
  tab.resize(1366, 900)
  tab.finger_down(css(square("A1")), 10, 10)
  tab.press_in("Undo", "enter")
  tab.finger_up()
  expect text(tab, "#year, .count") == "1994 | 1 of 12 squares chalked"
}
