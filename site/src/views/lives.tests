import test_tabs { BrowserTab, css, wait }
import ../helpers {
  hinges, lamp_given_back, loom_lamp, open_game, plane, press_squares, save_of, square, text,
}
import ../rules/careless { careless_moves }
import ../rules/games

with test_tabs

// Bekele's second hinges have two squares of his first, one of Dawit's plane and one of the lid.
fn open_biography() -> BrowserTab {
  tab = open_game([
    :make(hinges, [64, 65, 66, 67]),
    :make(plane, [0, 1, 2]),
    :close_shop,
    :take_apart(0),
    :take_apart(1),
    :make(hinges, [66, 67, 1, 72]),
  ])
  tab.click("Biography")
  tab
}

test "a square is followed through its lives" {
  tab = open_biography()
  expect (tab.count(css(".all .thread")), tab.count(css(".all .spent")), tab.count(css(".band")))
    == (96, 2, 3)
  expect ["A1", "B1", "D1"].map(name => text(tab, square(name))) == ["1", "2", "0"]
  press_squares(tab, "B1")
  expect text(tab, ".subject h2") == "B1: 2 lives"
  expect text(tab, ".subject .story")
    == "It began in the drum’s wall, 0.80 mm thick. Now it’s in Bekele’s shutter hinges, at 0.72 mm."
  expect text(tab, ".subject li")
    == "Dawit’s toy plane 1994 to 1997 | Bekele’s shutter hinges since 1997"
  expect tab.count(css(".followed .thread")) == 1

  // B1 is the 14th thread on the drum, the second in the plane and the second in the hinges.
  thread = tab.attribute(css(".followed .thread"), "d") else ""
  expect [",277.0H", ",180.5H", ",297.5H"].all(level => thread.contains(level))
  tab.click("Show every thread")
  expect tab.count(css(".followed .thread")) == 0
}

test "an object is found on the drum, with what it was and what it became" {
  set_time_limit(5m)
  tab = open_biography()
  tab.click("Bekele’s shutter hinges, 1997")
  expect text(tab, ".subject h3") == "Its metal was once"
  expect text(tab, ".subject li")
    == "Bekele’s shutter hinges 2 squares | Dawit’s toy plane 1 square"
  expect tab.count(css(".square[aria-pressed=true]")) == 4
  for name in ["G6", "H6", "B1", "Lid 1"] {
    expect tab.attribute(css(square(name)), "aria-pressed") == "true"
  }

  tab.click("Dawit’s toy plane 1 square")
  expect text(tab, ".subject h3") == "It went on to be"
  expect text(tab, ".subject li") == "Bekele’s shutter hinges 1 square"
}

test "a thing that's handed on is one object and one life, with a band for each owner" {
  tab = open_game(lamp_given_back(74) + [:hand_on(2, loom_lamp)])
  tab.click("Biography")
  tab.press_in(each("Hirut’s homework lamp, 1994", "Gizaw’s loom lamp, 1997"), "enter")
  expect text(tab, ".subject h2") == "Gizaw’s loom lamp" and tab.count(css(".subject li")) == 0
  expect tab.texts(css(".subject .events")) == [
    "Hirut’s homework lamp: Made 1994 · given back 1997 · handed on 1997",
    "Gizaw’s loom lamp: Second-hand 1997",
  ]
  expect (tab.count(css(".band")), tab.count(css(".band[aria-pressed=true]"))) == (4, 2)
  tab.click("Undo")
  expect text(tab, ".subject h2, .subject .events")
    == "Hirut’s homework lamp | Made 1994 · given back 1997"
}

test "a thing that's handed on isn't taken for one that was made for the same order, and undone" {
  tab = open_game(lamp_given_back(74) + [:make(loom_lamp, [84, 85, 86, 87])])
  tab.click("Biography")
  tab.press_in("Gizaw’s loom lamp, 1997", "enter")
  tab.store(:local, "drum", save_of(lamp_given_back(74) + [:hand_on(2, loom_lamp)]))
  expect text(tab, ".subject h2") == "Ninety-six threads"
}

test "undoing the object that's being followed lets go of it" {
  tab = open_biography()
  tab.press_in("Bekele’s shutter hinges, 1997", "enter")
  tab.click("Undo")
  expect text(tab, ".subject h2") == "Ninety-six threads" and tab.count(css(".band")) == 2
}

test "the next thing that's made isn't taken for the one that was undone" {
  tab = open_game([:make(plane, [0, 1, 2])])
  tab.click("Biography")
  tab.press_in("Dawit’s toy plane, 1994", "enter")
  for control in ["Undo", "Workshop", "Almaz tray · 12", "Fill with thin", "Make it", "Biography"] {
    tab.click(control)
  }

  expect text(tab, ".subject h2") == "Ninety-six threads"
}

test "whatever the game becomes, the biography follows the object that was picked, or none" {
  set_time_limit(5m)
  (seed, position) = (each(0..4), each(1, 3, 5))
  tab = open_game(careless_moves(seed).first_items(20))
  tab.click("Biography")
  band = css(".band:nth-last-child({min(position, tab.count(css(".band")))})")
  picked = tab.name_of(band)
  tab.press_in(band, "enter")

  tab.store(:local, "drum", save_of(careless_moves(seed + 1).first_items(20)))
  followed = css(".band[aria-pressed=true]")
  if tab.is_visible(picked) {
    expect tab.name_of(followed) == picked
  } else {
    expect tab.count(followed) == 0 and text(tab, ".subject h2") == "Ninety-six threads"
  }
}

test "Space picks an object on the chart, and doesn't scroll the page" {
  set_time_limit(5m)
  tab = open_game([:make(plane, [0, 1, 2])])
  tab.resize(390, 600)
  tab.click("Biography")
  tab.focus("Dawit’s toy plane, 1994")
  top = tab.bounding_box(css("h1")).y
  tab.press("space")
  wait(1s)
  expect text(tab, ".subject h2") == "Dawit’s toy plane"
  expect tab.bounding_box(css("h1")).y == top
}

test "no label on the chart reaches the households' names or another label, in any year" {
  set_time_limit(5m)
  moves = each(games.whole_game(0), careless_moves(3), careless_moves(7, may_hand_on: true))
  tab = open_game([])
  tab.resize(1366, 900)
  tab.click("Biography")
  for at, move in moves {
    if move != :close_shop { continue }
    tab.store(:local, "drum", save_of(moves[..at]))
    names = tab.bounding_box(css(".lanes")).x
    labels = tab.bounding_boxes(css(".band text"))
    for later, label in labels {
      expect label.x + label.width < names
      expect not labels[..later].any(other => other.overlaps(label))
    }
  }

  expect tab.count(css(".band text")) > 10
}
