import test_tabs { css }
import ../helpers { make_for, open_game, press_squares, square, text }

with test_tabs

test "a plane is chalked, forecast and made" {
  set_time_limit(5m)
  tab = open_game([])
  tab.click("Dawit plane · 3")
  expect text(tab, ".counter .eyebrow") == "Dawit of Teklehaimanot, aged 6"
  press_squares(tab, "A1, B1")
  expect text(tab, ".count") == "2 of 3 squares chalked" and tab.is_disabled("Make it")

  // The nose has 500 microns to lose, at 110 a year. The fourth square is one too many.
  press_squares(tab, "C1, D1")
  expect text(tab, ".count") == "3 of 3 squares chalked"
  expect text(tab, ".forecast") == "It should last, until 1999 at steady use."
  expect (tab.count(css(".covered")), tab.count(css(".spare"))) == (3, 2)
  expect tab.count(css(".picture .plate")) == 3 and tab.count(css("[data-square=C1]")) == 1

  tab.double_click("Make it")
  expect text(tab, ".tally p") == "93 in stock + 3 in objects + 0 waste = 96 squares"
  expect tab.is_visible("C1, 0.80 mm, in Dawit’s toy plane")
    and tab.is_visible("D1, 0.80 mm, in stock")
  expect tab.is_visible("103 squares wanted, 93 in stock")
  tab.click("Next: Zemzem")
  expect text(tab, "#counter") == "Zemzem’s sambusa stove"
}

test "thin scraps get a warning" {
  tab = open_game([])
  tab.click("Bekele hinges · 4")
  press_squares(tab, "E6, F6, H6, J6")
  expect text(tab, ".forecast") == "It will wear through early, in 1997 at steady use."
  expect text(tab, ".seams") == "2 seams, for 8% more wear."
  expect (tab.count(css(".covered")), tab.count(css(".missed"))) == (3, 6)
  tab.click("Rub out")
  tab.click("Fill with thick")
  expect text(tab, ".forecast") == "It should last, until 2004 at steady use."
}

test "chalk waits for its customer, but not on squares that have gone to another" {
  tab = open_game([])
  press_squares(tab, "A1, B1")
  tab.click("Dawit plane · 3")
  expect text(tab, ".count") == "0 of 3 squares chalked"
  press_squares(tab, "B1, C1, D1")
  tab.click("Make it")
  tab.click("Almaz tray · 12")
  press_squares(tab, "C1")
  expect text(tab, ".count") == "1 of 12 squares chalked"
}

test "the drum runs out before the ninth customer" {
  tab = open_game([])
  for _ in 0..8 {
    tab.click("Fill with thin")
    tab.click("Make it")
    tab.click(css(".counter .end"))
  }

  expect text(tab, ".shortfall") == "You’re 10 squares short." and not tab.is_visible("Make it")
  expect not tab.is_visible("There’s enough in the other things on the bench.")
  tab.click("Close for the year")
  expect text(tab, "#year") == "1997"
}

test "the keys move over the sheet, across its gaps, and chalk it" {
  tab = open_game([])
  tab.focus(css(square("A1")))
  for key in ["up", "right", "space", "down", "down", "down", "down", "down", "down", "enter"] {
    tab.press(key)
  }

  expect text(tab, ".count") == "2 of 12 squares chalked"
  for name in ["B1", "Lid 1"] {
    expect tab.attribute(css(square(name)), "aria-pressed") == "true"
  }
}

test "a click chalks a square and a drag a rectangle, and Escape gives one up" {
  set_time_limit(5m)
  tab = open_game([])
  tab.resize(1366, 900)
  tab.click(css(square("A1")))
  expect text(tab, ".count") == "1 of 12 squares chalked"
  tab.click(css(square("A1")))
  tab.drag(css(square("B2")), css(square("D3")))
  expect text(tab, ".count") == "6 of 12 squares chalked"

  tab.point_at(css(square("H1")), 10, 10)
  tab.pointer_down()
  tab.point_at(css(square("I2")), 10, 10)
  expect text(tab, ".count") == "10 of 12 squares chalked"
  tab.press("escape")
  tab.pointer_up()
  expect text(tab, ".count") == "6 of 12 squares chalked"
}

test "the round ends even if several customers can't be served" {
  tab = open_game([])
  for caller in [
    "Almaz tray · 12", "Zemzem stove · 20", "Tolosa can · 15", "Semhar trunk · 18",
    "Gizaw sign · 10", "Tsehay stove · 20",
  ] {
    make_for(tab, caller, :thin)
  }

  expect tab.is_visible("11 squares wanted, 1 in stock") and tab.is_visible("Close for the year")
}

test "on a phone, the count, the verdict and the button stay in view and clear of the square in hand" {
  set_time_limit(5m)
  (width, height) = each((360, 640), (844, 390))
  tab = open_game([])
  tab.resize(width, height)
  tab.click("Dawit plane · 3")
  for at, name in ["A1", "L6", "Base 12"] {
    press_squares(tab, name)
    (bar, chalked) = (tab.bounding_box(css(".chalk-bar")), tab.bounding_box(css(square(name))))
    expect 0.0 <= chalked.y and chalked.y + chalked.height <= bar.y
    expect bar.y + bar.height <= F64(height) + 0.5
    expect text(tab, ".chalk-bar div > b") == "{at + 1} of 3 squares chalked"
    expect tab.is_enabled("Make it") == (at == 2)
  }

  expect text(tab, ".chalk-bar p") == text(tab, ".forecast")
  expect text(tab, ".chalk-bar p").starts_with("It should last")
  expect tab.bounding_box("Make it").overlaps(tab.bounding_box(css(".chalk-bar")))
  tab.tap("Make it")
  expect text(tab, "span.stock") == "93 in stock" and tab.count(css(".chalk-bar")) == 0
}
