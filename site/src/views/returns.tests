import test_tabs { BrowserTab, css }
import ../helpers { hinges, lamp, open_game, plane, press_squares, square, text }

with test_tabs

// In 1997 the hinges are back with two holes, and the plane and the lamp are no longer needed.
fn open_1997() -> BrowserTab {
  open_game([
    :make(hinges, [64, 65, 66, 67]),
    :make(plane, [0, 1, 2]),
    :make(lamp, [3, 4, 5, 6]),
    :close_shop,
  ])
}

test "a toy that's outgrown comes back with news, and goes into stock" {
  set_time_limit(5m)
  tab = open_1997()
  expect text(tab, ".caller")
    .starts_with("Dawit returns plane | Hirut returns lamp | Hirut trunk · 18 | Bekele patch · 2")
  expect tab.has_text(css(".speech"), "that’s called physics")
  expect tab.count(css(".lent.lit")) == 3
  tab.double_click("Take it apart")
  expect text(tab, ".tally p") == "88 in stock + 8 in objects + 0 waste = 96 squares"
  expect ["A1", "L1"].map(name => tab.count(css("{square(name)} circle"))) == [1, 0]
  expect tab.is_visible("A1, 0.45 mm, in stock") and tab.is_visible("B1, 0.72 mm, in stock")
}

test "worn hinges are patched" {
  tab = open_1997()
  tab.click("Bekele patch · 2")
  expect tab.has_text(css(".speech"), "sing at night") and tab.count(css(".picture .hole")) == 2
  press_squares(tab, "Lid 1, Lid 2")
  expect tab.count(css(".picture .hole")) == 0
  tab.click("Patch it")
  expect text(tab, ".tally p") == "83 in stock + 11 in objects + 2 waste = 96 squares"
  expect ["stock", "objects", "waste"].map(bar => tab.attribute(css("rect.{bar}"), "width") else "")
    == ["83", "11", "2"]
  expect tab.attribute(css("rect.objects"), "x") == "83"
    and tab.attribute(css("rect.waste"), "x") == "94"
  expect tab.is_visible("E6, 0.25 mm, waste") and tab.is_visible("Bekele served")
}

test "worn hinges are remade, and the new pair has the history of all its parts" {
  tab = open_1997()
  tab.click("Take it apart")
  tab.click("Bekele patch · 2")
  expect text(tab, ".salvage") == "Taken apart, it would give 2 to stock and 2 to waste."
  tab.click("Take it apart")
  expect text(tab, ".count") == "0 of 4 squares chalked"
  press_squares(tab, "G6, H6, B1, Lid 1")
  tab.click("Make it")
  expect text(tab, ".shelf span")
    == "Bekele’s shutter hinges, 2 squares | Dawit’s toy plane, 1 square"
  expect text(tab, ".tally p") == "86 in stock + 8 in objects + 2 waste = 96 squares"
}

// Used squares are thinner than new ones, so these are the last of the trunk's 18 parts.
test "the counter tells the past of every part of a large thing, before it's made and after" {
  tab = open_1997()
  tab.click("Take it apart")
  tab.click("Hirut returns lamp")
  tab.click("Take it apart")
  tab.click("Hirut trunk · 18")
  expect tab.count(css(".shelf")) == 0
  press_squares(tab, "A1, B1, D1, E1, F1")
  tab.click("Fill with thick")
  past = "Dawit’s toy plane, 2 squares | Hirut’s homework lamp, 3 squares"
  expect text(tab, ".shelf .eyebrow") == "This metal was once" and text(tab, ".shelf span") == past
  tab.click("Make it")
  expect tab.is_visible("Hirut served") and text(tab, ".shelf span") == past
}

test "a patch brings its own past, and Undo takes back patching and taking apart" {
  tab = open_1997()
  tab.click("Take it apart")
  tab.click("Bekele patch · 2")
  expect tab.count(css(".shelf")) == 0
  press_squares(tab, "B1, Lid 1")
  tab.click("Patch it")
  expect text(tab, ".shelf span") == "Dawit’s toy plane, 1 square"

  tab.click("Hirut returns lamp")
  tab.click("Undo")
  expect text(tab, "#counter") == "Bekele’s shutter hinges"
  expect text(tab, ".count") == "2 of 2 squares chalked"
  expect text(tab, ".tally p") == "88 in stock + 8 in objects + 0 waste = 96 squares"
  tab.click("Undo")
  expect text(tab, "#counter") == "Dawit’s toy plane"
  expect text(tab, ".tally p") == "85 in stock + 11 in objects + 0 waste = 96 squares"
}

test "thickness changes the story, and Undo goes back to the customer and their chalk" {
  tab = open_game([:make(plane, [72, 73, 74])])
  tab.click("Dawit served")
  expect tab.has_text(css(".speech"), "cargo plane")
  tab.click("Almaz tray · 12")
  tab.click("Undo")
  expect text(tab, ".count") == "3 of 3 squares chalked"
  tab.click("Rub out")
  tab.click("Fill with thin")
  tab.click("Make it")
  expect tab.has_text(css(".speech"), "very nearly flies")
}

test "the bench's key shows the very marks that are on the drum" {
  tab = open_1997()
  expect text(tab, ".key li:has(.hole)") == "Red cross: a hole in that thing"
  expect text(tab, ".key li:has(.crumbs)") == "Crumbs: waste, gone for good"
  expect text(tab, ".key li:has(circle)") == "Dots: one for each life it has had"
  expect tab.attribute(css(".key .hole"), "d") == tab.attribute(css("{square("E6")} .hole"), "d")
  for control in ["Bekele patch · 2", "Take it apart"] { tab.click(control) }
  expect tab.attribute(css(".key .crumbs"), "d")
    == tab.attribute(css("{square("E6")} .crumbs"), "d")
}
