// Saves that can't be read, or that have a move which the rules refuse.
import random
import test_tabs { BrowserTab, css, wait }
import ../helpers {
  lamp, lamp_given_back, loom_lamp, not_done, open_game, open_save, plane, press_squares, run_of,
  save_of, text, tray,
}
import ../rules/careless { careless_moves }
import ../rules/games
import ../rules/workshop { Move }
import ./controls { controls, open_before }

with test_tabs

// The lamp is refused, since its squares have gone into the plane.
const misfit: List<Move> = [
  :make(plane, [0, 1, 2]),
  :make(lamp, [0, 1, 2]),
  :close_shop,
  :close_shop,
]

test "a save with a refused move says so on every screen, and Undo asks before it loses the rest" {
  tab = open_game(misfit)
  tab.click("Undo")
  expect tab.stored(:local, "drum") == save_of(misfit)
  expect tab.has_text(css("dialog"), "3 unplayed moves would be lost.")
  tab.click("Keep the save")
  tab.reload()
  expect tab.stored(:local, "drum") == save_of(misfit)
  expect text(tab, "#year, span.stock") == "1994 | 93 in stock"
  for screen in ["Workshop", "Households", "Biography", "Ledger"] {
    tab.click(screen)
    expect text(tab, ".notice")
      == "This saved game doesn’t fit the rules. 1 of its 4 moves could be played."
  }
}

test "a save that breaks the rules is played as far as it can be, and goes on from there" {
  tab = open_game([:make(plane, [0, 1, 2]), :make(lamp, [2, 3, 4, 5]), :close_shop])
  expect text(tab, "#year") == "1994" and tab.is_visible("Hirut lamp · 4")
  tab.click("Fill with thin")
  tab.click("Make it")
  tab.click("Lose the rest")
  tab.reload()
  expect text(tab, ".tally p") == "81 in stock + 15 in objects + 0 waste = 96 squares"
}

test "a move that's agreed to takes the place of the unplayed ones, and Undo then asks nothing" {
  tab = open_game(misfit)
  press_squares(tab, "A3, B3, C3, D3, E3, F3, G3, H3, I3, J3, K3, L3")
  tab.click("Make it")
  tab.click("Lose the rest")
  expect text(tab, "span.stock") == "81 in stock" and tab.count(css(".notice")) == 0
  expect tab.is_focused(css("#counter"))
  expect tab.stored(:local, "drum") == save_of([misfit[0], :make(tray, run_of(24, 12))])
  tab.click("Undo")
  expect not is_asking(tab) and tab.stored(:local, "drum") == save_of(misfit[..1])
}

test "a promise asks before it loses the unplayed moves" {
  tab = open_game(misfit)
  for control in ["Promise it", "Keep the save"] { tab.click(control) }
  expect tab.stored(:local, "drum") == save_of(misfit)
  for control in ["Promise it", "Lose the rest"] { tab.click(control) }
  expect tab.stored(:local, "drum") == save_of([misfit[0], :promise(tray)])
}

test "handing on asks first if a save's unplayed moves would be lost" {
  moves = lamp_given_back(74) + [:hand_on(0, loom_lamp), :close_shop]
  tab = open_game(moves)
  for control in ["Hirut returns lamp", "Hand it on to Gizaw"] { tab.click(control) }
  expect text(tab, "dialog p") == "2 unplayed moves would be lost."
  expect tab.stored(:local, "drum") == save_of(moves)
  tab.click("Lose the rest")
  expect tab.stored(:local, "drum") == save_of(lamp_given_back(74) + [:hand_on(2, loom_lamp)])
}

test "letting time pass asks once, about both the unplayed moves and the callers" {
  tab = open_game([misfit[0], misfit[1]])
  tab.click("Let time pass")
  expect tab.has_text(css("dialog"), "1 unplayed move would be lost. Still waiting: Almaz, Zemzem,")
  tab.click("Lose the rest")
  expect text(tab, "#year") == "1997"
}

test "cutting the drum open keeps the moves of a save that has some" {
  save = save_of(misfit)
  tab = open_save(save.replace(`"is_drum_open":true`, `"is_drum_open":false`))
  expect text(tab, ".notice").ends_with("1 of its 4 moves could be played.")
  tab.click("Cut the drum open")
  wait(3s)
  expect tab.stored(:local, "drum") == save
}

test "an unreadable save from another tab is announced, and can be replaced by a new drum" {
  tab = open_game(misfit[..each(0, 1)])
  tab.store(:local, "drum", "broken save")
  expect text(tab, ".notice") == "There’s a saved game here that can’t be read."
  is_full = each(false, true)
  tab.set_storage_full(is_full)
  tab.click("Cut the drum open")
  tab.click("Replace it")
  wait(3s)
  expect text(tab, "span.stock") == "96 in stock" and tab.count(css(".notice")) == 0
  expect tab.stored(:local, "drum") == if is_full { "broken save" } else { save_of([]) }
}

test "a save with a square that isn't on the drum can't be read" {
  tab = open_game([])
  tab.store(:local, "drum", `{"is_drum_open":true,"moves":[{"patch":[0,[96]]}]}`)
  tab.reload()
  expect tab.is_visible("Cut the drum open")
  expect text(tab, ".notice") == "There’s a saved game here that can’t be read."
}

test "a save that can't be read is only replaced once the player agrees" {
  tab = open_save("broken save")
  tab.click("Cut the drum open")
  wait(3s)
  expect tab.stored(:local, "drum") == "broken save"
  tab.click("Keep the save")
  wait(3s)
  expect tab.stored(:local, "drum") == "broken save"
  expect text(tab, ".notice") == "There’s a saved game here that can’t be read."

  tab.click("Cut the drum open")
  tab.click("Replace it")
  wait(3s)
  expect text(tab, "#year, span.stock") == "1994 | 96 in stock" and tab.is_focused(css("#year"))
  expect tab.count(css(".notice")) == 0 and tab.stored(:local, "drum") == save_of([])
}

// The rules refuse this at any point in a game.
const refused: Move = :take_apart(999)

fn is_asking(tab: BrowserTab) -> Bool { tab.count(css("dialog")) > 0 }

fn answer(tab: BrowserTab, agrees: Bool) {
  tab.click(css(if agrees { "dialog button:last-of-type" } else { "dialog button:first-of-type" }))
}

test "no control loses an unplayed move until the player agrees, and it then does its job" {
  set_time_limit(5m)
  control = controls[each(0..controls.size)]
  (seed, unplayed, lost) = each((0, 1, "1 unplayed move"), (1, 12, "12 unplayed moves"))

  var rng = random.new(seed)
  moves = careless_moves(seed).first_items(40).list()
  (tab, shown) = open_before(control, moves, edit rng)

  // The space would go if the page so much as wrote the same game back.
  save = " " + save_of(moves[..shown].list() + [refused] + moves[..unplayed - 1].list())
  tab.store(:local, "drum", save)
  before = tab.screen()
  tab.click(control)
  expect tab.stored(:local, "drum") == save
  expect control == "Start again" or text(tab, "dialog p").starts_with("{lost} would be lost.")
  answer(tab, false)
  expect tab.stored(:local, "drum") == save and tab.screen() == before
  expect text(tab, ".notice").ends_with(" {shown} of its {shown + unplayed} moves could be played.")

  tab.click(control)
  answer(tab, true)
  expect not is_asking(tab) and tab.count(css(".notice")) == 0
  expect tab.stored(:local, "drum") == match control {
    "Let time pass" => save_of(moves[..shown].list() + [:close_shop])
    "Undo" => save_of(moves[..shown - 1])
    "Start again" => `{"is_drum_open":false,"moves":[]}`
    else => save_of(moves[..shown + 1])
  }
}

// Agreeing to lose one save isn't agreeing to lose the next, even if that has the same ledger.
test "a save that doesn't fit, from another tab, outlasts any click or answer about the last one" {
  set_time_limit(5m)
  (shown, control) = each(
    (save_of(misfit[..1]), "Make it"),
    (save_of(misfit[..1]), "Let time pass"),
    (save_of(misfit[..1]), "Start again"),
    (save_of(misfit[..2]), "Make it"),
    (save_of(misfit[..2]), "Undo"),
    ("\{\}", "Cut the drum open"),
    ("broken save", "Cut the drum open"),
  )

  newest = each(save_of(misfit), "another broken save")
  tab = open_save(shown)
  if control == "Make it" { tab.click("Fill with thin") }

  // One unreadable save looks like another, so the question is about whichever is there when it's
  // asked.
  if shown != "broken save" { tab.store(:local, "drum", newest, is_heard: false) }
  tab.click(control)
  if is_asking(tab) {
    tab.store(:local, "drum", newest, is_heard: each(false, true))
    answer(tab, true)
  }

  wait(3s)
  expect tab.stored(:local, "drum") == newest and not is_asking(tab)
  expect tab.is_visible(not_done)
  expect text(tab, ".notice").ends_with(
    if newest == save_of(misfit) { "1 of its 4 moves could be played." } else { "can’t be read." }
  )
}

test "a dropped answer is explained even if the screen that asked has gone" {
  set_time_limit(5m)
  control = each("Make it", "Let time pass", "Undo", "Start again", "Cut the drum open")
  is_cutting = control == "Cut the drum open"
  tab = open_save(if is_cutting { "broken save" } else { save_of(misfit) })
  if control == "Make it" { tab.click("Fill with thin") }
  tab.click(control)
  newest = if is_cutting { save_of([]) } else { `{"is_drum_open":false,"moves":[]}` }
  tab.store(:local, "drum", newest)
  answer(tab, true)
  expect tab.is_visible(not_done) and tab.stored(:local, "drum") == newest
  expect tab.is_visible("Cut the drum open") == not is_cutting
}
