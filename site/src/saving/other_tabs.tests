// All tabs share the one game. A tab that's frozen, or in the back/forward cache, doesn't hear what
// the others save.
import random
import test_tabs { css, open_tab, wait }
import ../helpers {
  can, hinges, lamp, lamp_given_back, not_done, open_game, plane, press_squares, run_of, save_of,
  stove, text,
}
import ../rules/careless { careless_moves }
import ../rules/games
import ../rules/workshop
import ./controls { controls, open_before }

with test_tabs

test "a click that's dropped says so aloud, until the next move or until that's dismissed" {
  finished = save_of(games.whole_game(0))
  tab = open_game([])
  tab.click("Fill with thin")
  tab.store(:local, "drum", finished, is_heard: false)
  tab.click("Make it")
  expect tab.is_visible(not_done) and tab.has_text(css("[aria-live]"), not_done)
  expect text(tab, "#year") == "2024" and tab.stored(:local, "drum") == finished

  // Waiting, looking round and declining a question aren't moves.
  wait(10m)
  for control in ["Ledger", "Start again", "Cancel"] { tab.click(control) }
  expect tab.is_visible(not_done)
  tab.click(each("Undo", "OK", "Dismiss"))
  expect not tab.is_visible(not_done)
}

test "two dropped clicks leave one message, and the chalk" {
  tab = open_game([])
  tab.click("Dawit plane · 3")
  press_squares(tab, "A1, B1, C1")
  for first in [24, 36] {
    tab.store(:local, "drum", save_of([:make(lamp, run_of(first, 4))]), is_heard: false)
    tab.click("Make it")
    expect tab.count(css("[aria-live] *", text: not_done)) == 1
  }

  tab.click("Make it")
  expect text(tab, "span.stock") == "89 in stock" and not tab.is_visible(not_done)
}

test "a caller who came back while the question was open isn't sent away by its answer" {
  first = open_game([:make(plane, [0, 1, 2])])
  first.click("Let time pass")
  open_tab("/").click("Undo")
  first.click("Send them away")
  expect text(first, "#year") == "1994" and first.is_visible("Dawit plane · 3")
}

test "a double click in a tab that has slept doesn't let time pass in the game that it finds" {
  moves = games.whole_game(0)
  early = moves[..(moves.find(:close_shop) else 0)]
  tab = open_game(early)
  tab.store(:local, "drum", save_of(early[..1]), is_heard: false)
  tab.double_click("Let time pass")
  wait(1s)
  expect tab.stored(:local, "drum") == save_of(early[..1]) and not tab.is_visible("Send them away")
}

test "two tabs can't spend the same squares" {
  first = open_game([])
  second = open_tab("/")
  first.click("Dawit plane · 3")
  press_squares(first, "A1, B1, C1")
  second.click("Hirut lamp · 4")
  press_squares(second, "C1, D1, E1, F1")
  second.click("Make it")
  expect text(first, ".count") == "2 of 3 squares chalked" and first.is_disabled("Make it")
}

test "two tabs can't both take the last place" {
  first = open_game([:promise(hinges), :promise(can)])
  second = open_tab("/")
  first.store(
    :local,
    "drum",
    save_of([:promise(hinges), :promise(can), :promise(stove)]),
    is_heard: false,
  )
  first.click("Promise it")
  expect first.is_visible(not_done)
  expect text(first, ".why-not") == "The order book is full."
  second.reload()
  expect second.texts(css(".promises li b"))
    == ["Bekele’s shutter hinges", "Tolosa’s watering can", "Zemzem’s sambusa stove"]
}

test "a tab that slept doesn't hand on a thing that another has taken apart" {
  tab = open_game(lamp_given_back(74))
  tab.click("Hirut returns lamp")
  theirs = save_of(lamp_given_back(74) + [:take_apart(2)])
  tab.store(:local, "drum", theirs, is_heard: false)
  tab.click("Hand it on to Gizaw")
  expect tab.is_visible(not_done)
  expect tab.stored(:local, "drum") == theirs and tab.count(css(".offer")) == 0
}

type OtherTab = idle | played_on | went_back | played_another_game

test "a control changes the saved game just when that's the game that the player was shown" {
  set_time_limit(5m)
  control = controls[each(0..controls.size)]
  other: OtherTab = each(:idle, :played_on, :went_back, :played_another_game)
  seed = each(0..2)

  var rng = random.new(seed)
  moves = careless_moves(seed).first_items(40).list()
  (tab, shown) = open_before(control, moves, edit rng)
  others_moves = match other {
    :idle => moves[..shown].list()
    :played_on => moves[..shown + 1 + rng.below(moves.size - shown)].list()
    :went_back => moves[..rng.below(shown)].list()
    :played_another_game => careless_moves(seed + 1).first_items(shown).list()
  }

  newest = save_of(others_moves)
  tab.store(:local, "drum", newest, is_heard: false)
  tab.click(control)
  for yes in ["Send them away", "Fetch a new drum"] {
    if not tab.is_visible(yes) { continue }
    tab.store(:local, "drum", newest, is_heard: each(false, true))
    tab.click(yes)
  }

  expect (tab.stored(:local, "drum") != newest) == (other == :idle)
  expect tab.is_visible(not_done) == (other != :idle)
  if other != :idle {
    (theirs, _) = workshop.replay(others_moves)
    expect text(tab, "#year, span.stock") == "{theirs.year} | {theirs.tally().stock} in stock"
  }
}
