import test_tabs { css, open_tab, wait }
import ./helpers { lamp, open_game, plane, press_squares, square, text }
import ./rules/drum { SquareId }
import ./rules/games
import ./rules/households { Need }
import ./rules/workshop { Move }
import ./story/words

with test_tabs

test "the whole drum is in stock once it has been cut open" {
  tab = open_tab("/")
  tab.click("Cut the drum open")
  wait(3s)
  tab.reload()
  expect tab.texts(css(".tally p")) == ["96 in stock + 0 in objects + 0 waste = 96 squares"]
  expect tab.count(css(".square")) == 96
  expect tab.is_visible("L6, 0.55 mm, in stock") and tab.is_visible("Lid 1, 1.20 mm, in stock")
}

test "nine customers want more than there is" {
  tab = open_game([])
  expect tab.is_visible("106 squares wanted, 96 in stock")
  expect tab.texts(css(".caller"))[..3]
    == ["Almaz tray · 12", "Dawit plane · 3", "Zemzem stove · 20"]
}

test "README.md's example works as it's shown" {
  tab = open_tab("/")
  tab.click("Cut the drum open")
  wait(3s)
  tab.click("Dawit plane · 3")
  press_squares(tab, "A1, B1, C1")
  expect text(tab, ".forecast") == "It should last, until 1999 at steady use."
  for control in ["Make it", "Let time pass", "Send them away"] { tab.click(control) }
  expect text(tab, "#year, #counter") == "1997 | Dawit’s toy plane"
  tab.click("Take it apart")
  expect tab.is_visible("A1, 0.45 mm, in stock")
  tab.click("Gizaw lorry · 6")
  press_squares(tab, "A1, B1, C1, D1, E1, F1")
  for control in ["Make it", "Biography"] { tab.click(control) }
  press_squares(tab, "A1")
  expect text(tab, ".subject h2, .subject li")
    == "A1: 2 lives | Dawit’s toy plane 1994 to 1997 | Gizaw’s lorry for Chencha since 1997"
}

test "a careful game leaves a square with nine lives to follow" {
  tab = open_game(games.whole_game(0))
  tab.click("Biography")
  tab.click("Follow the longest-lived square")
  expect text(tab, ".subject h2").ends_with(": 9 lives") and tab.count(css(".subject li")) == 9
}

// The objects that the last one's squares went into earlier, with how many, going by the moves
// alone.
fn past_of_last(moves: [Move]) -> List<(Text, Text)> {
  var made = List<(Need, List<SquareId>)>()
  for move in moves {
    if move is :make(need, squares) { made.push((need, squares)) }
    if move is :patch(object, squares) { made[object].1.extend(squares) }
  }

  (_, parts) = made.pop() else panic("nothing was made")
  made.filter_map(((need, squares)) => {
    shared = squares.count(id => parts.has(id))
    if shared == 0 { none } else { (words.object_name(need), words.squares(shared)) }
  })
}

test "the counter and the biography tell all of a long past" {
  game = games.whole_game(0)
  last = game.find_last_where(move => move is :make(need, _) and need.kind == :stove)
    else panic("no stove")
  past = past_of_last(game[..last + 1])
  expect past.size == 16
  tab = open_game(game[..last + 1])
  tab.click("Zemzem served")
  expect tab.texts(css(".shelf span")) == past.map(((name, shared)) => "{name}, {shared}")
  title = text(tab, "#counter")
  tab.click("Biography")
  tab.press_in("{title}, 2018", "enter")
  expect tab.texts(css(".subject li")) == past.map(((name, shared)) => "{name} {shared}")
  expect tab.count(css(".square[aria-pressed=true]")) == 20
}

test "the last year sums up the game, and a new one can be started" {
  moves = games.whole_game(0)
  tab = open_game(moves)
  expect text(tab, "#year") == "2024" and not tab.is_visible("Let time pass")
  expect text(tab, ".closing dd")
    == "23 of 35 | 6 of 35 | 6 of 35 | 0 | 0 | {moves.count(move => move is :make(_, _))} | 9 lives"
  expect text(tab, ".closing .shelf span").split_text(" | ").list().sorted() == [
    "Bekele’s front-door hinges, 4 squares",
    "Dawit’s second plane, 3 squares",
    "Semhar’s two-city pan, 6 squares",
    "Tsehay’s vigil lamp, 4 squares",
  ]

  // Dawit's plane had a hole in one of its three years, and Tsehay's lamp had none.
  expect tab.has_text(css(".news"), "the plastic one still gets the pillow")
  expect tab.has_text(css(".news"), "the lamp burned for all three nights")

  tab.click("Start again")
  tab.click("Cancel")
  expect text(tab, "#year") == "2024"
  tab.click("Biography")
  tab.click("Follow the longest-lived square")
  tab.click("Start again")
  tab.click("Fetch a new drum")
  tab.click("Cut the drum open")
  wait(3s)
  expect tab.is_visible("106 squares wanted, 96 in stock")
  tab.click("Biography")
  expect text(tab, ".subject h2") == "Ninety-six threads"
}

test "a smith who serves nobody still gets to the end" {
  tab = open_game([])
  while tab.is_visible("Let time pass") {
    tab.click("Let time pass")
    tab.click("Send them away")
    wait(1s)
  }

  expect text(tab, ".closing dd") == "0 of 35 | 0 of 35 | 35 of 35 | 0 | 0 | 0 | 0 lives"
  tab.click("Read the drum’s biography")
  expect (tab.count(css(".thread")), tab.count(css(".band"))) == (96, 0)
}

test "every screen fits a phone, and a finger can chalk a square and pick an object" {
  set_time_limit(5m)
  tab = open_game([:make(plane, [0, 1, 2])])
  tab.resize(360, 740)
  tab.tap(css(square("D1")))
  expect text(tab, ".count") == "1 of 12 squares chalked"
  for screen in ["Workshop", "Households", "Ledger", "Biography"] {
    tab.click(screen)
    expect not tab.overflows_horizontally(css("html"))
  }

  tab.tap("Dawit’s toy plane, 1994")
  expect text(tab, ".subject h2") == "Dawit’s toy plane"
}

// A browser gives these keys to a <button>, but not to a shape that only has the role of one.
test "Enter and Space both press each shape that the Tab key stops at, and nothing scrolls" {
  set_time_limit(5m)
  (screen, shapes) = each(("Workshop", 1), ("Households", 0), ("Biography", 3), ("Ledger", 0))
  key = each("enter", "space")
  tab = open_game([:make(plane, [3, 4, 5]), :make(lamp, [6, 7, 8, 9])])
  tab.resize(390, 600)
  tab.click(screen)
  var pressed = Set<Text>()
  for _ in 0..20 {
    tab.press("tab")
    shape = css("[role=button]:focus")
    if tab.count(shape) == 0 or pressed.has(tab.name_of(shape)) { continue }
    pressed.add(tab.name_of(shape))
    top = tab.bounding_box(shape).y
    tab.press(key)
    wait(1s)
    expect tab.attribute(shape, "aria-pressed") == "true" and tab.bounding_box(shape).y == top
  }

  expect pressed.size == shapes
}

test "a double click lets time pass only once" {
  moves = games.whole_game(0)
  tab = open_game(moves[..(moves.find(:close_shop) else 0)])
  tab.double_click("Let time pass")
  wait(1s)
  expect text(tab, "#year") == "1997" and not tab.is_visible("Send them away")
}

test "aimless clicking in the middle of a game breaks nothing" {
  set_time_limit(5m)
  open_game(games.whole_game(0)[..each(9, 35)]).run_random_steps(40)
}
