import random
import test_tabs { css, open_tab, wait }
import ./helpers { lamp, open_game, open_save, plane, save_of, text }
import ./rules/careless { careless_moves }
import ./rules/games
import ./rules/workshop { Move }

with test_tabs

// A tab that's frozen, or in the back/forward cache, doesn't hear what other tabs save.
test "a tab that slept through a whole game catches up, and doesn't erase it" {
  tab = open_game([:make(plane, [0, 1, 2])])
  tab.click("Fill with thin")
  tab.store(:local, "drum", save_of(games.whole_game(0)), is_heard: false)
  tab.click(each("Make it", "Undo"))
  expect text(tab, "#year") == "2024"
  tab.reload()
  expect text(tab, "#year") == "2024"
}

test "a caller who came back while the question was open isn't sent away by its answer" {
  first = open_game([:make(plane, [0, 1, 2])])
  first.click("Let time pass")
  open_tab("/").click("Undo")
  first.click("Send them away")
  expect text(first, "#year") == "1994" and first.is_visible("Dawit plane · 3")
}

type OtherTab = idle | played_on | went_back | played_another_game

// Whether a control is sure to be there for a player whose next move is this one.
fn can_use(control: Str, next: Move) -> Bool {
  match control {
    "Make it" => next is :make(_, _)
    "Patch it" => next is :patch(_, _)
    "Take it apart" => next is :take_apart(_)
    else => true
  }
}

test "a control changes the saved game just when that's the game that the player was shown" {
  set_time_limit(5m)
  control = each("Make it", "Patch it", "Take it apart", "Let time pass", "Undo", "Start again")
  other: OtherTab = each(:idle, :played_on, :went_back, :played_another_game)
  seed = each(0..2)

  var rng = random.new(seed)
  moves = careless_moves(seed).first_items(40).list()
  points = List.filled_by(moves.size, at => at).filter(at => at > 0 and can_use(control, moves[at]))
  shown = points[rng.below(points.size)]

  // Undo brings up that move's caller, with their chalk.
  tab = open_game(moves[..shown + 1])
  tab.click("Undo")
  others_moves = match other {
    :idle => moves[..shown].list()
    :played_on => moves[..shown + 1 + rng.below(moves.size - shown)].list()
    :went_back => moves[..rng.below(shown)].list()
    :played_another_game => careless_moves(seed + 1).first_items(shown).list()
  }

  newest = save_of(others_moves)
  tab.store(:local, "drum", newest, is_heard: false)
  tab.click(control)
  for yes in ["Send them away", "Fetch a new drum"] {
    if not tab.is_visible(yes) { continue }
    tab.store(:local, "drum", newest, is_heard: each(false, true))
    tab.click(yes)
  }

  expect (tab.stored(:local, "drum") != newest) == (other == :idle)
  if other != :idle {
    (theirs, _) = workshop.replay(others_moves)
    expect text(tab, "#year, span.stock") == "{theirs.year} | {theirs.tally().stock} in stock"
  }
}

test "a game goes on while it can't be saved, and all of it is saved once it can be" {
  tab = open_game([])
  for is_full in [true, true, false] {
    tab.set_storage_full(is_full)
    tab.click("Fill with thin")
    tab.click("Make it")
    tab.click(css(".counter .end"))
  }

  tab.reload()
  expect text(tab, ".tally p") == "61 in stock + 35 in objects + 0 waste = 96 squares"
}

// The lamp is refused, since its squares have gone into the plane.
const misfit: List<Move> = [
  :make(plane, [0, 1, 2]),
  :make(lamp, [0, 1, 2]),
  :close_shop,
  :close_shop,
]

test "a save with a refused move says so on every screen, and Undo asks before it loses the rest" {
  tab = open_game(misfit)
  tab.click("Undo")
  expect tab.stored(:local, "drum") == save_of(misfit)
  expect tab.has_text(css("dialog"), "3 unplayed moves would be lost.")
  tab.click("Keep the save")
  tab.reload()
  expect tab.stored(:local, "drum") == save_of(misfit)
  expect text(tab, "#year, span.stock") == "1994 | 93 in stock"
  for screen in ["Workshop", "Households", "Biography", "Ledger"] {
    tab.click(screen)
    expect text(tab, ".notice")
      == "This saved game doesn’t fit the rules. 1 of its 4 moves could be played."
  }
}

test "a save that can't be read is only replaced once the player agrees" {
  tab = open_save("broken save")
  tab.click("Cut the drum open")
  wait(3s)
  expect tab.stored(:local, "drum") == "broken save"
  tab.click("Keep the save")
  wait(3s)
  expect tab.stored(:local, "drum") == "broken save"
  expect text(tab, ".notice") == "There’s a saved game here that can’t be read."

  tab.click("Cut the drum open")
  tab.click("Replace it")
  wait(3s)
  expect text(tab, "#year, span.stock") == "1994 | 96 in stock" and tab.is_focused(css("#year"))
  expect tab.count(css(".notice")) == 0 and tab.stored(:local, "drum") == save_of([])
}
