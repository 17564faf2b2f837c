// Playing on while the browser refuses to save.
import random
import test_tabs { BrowserTab, css, open_tab, wait }
import ../helpers {
  make_for, moves_lost, not_done, not_saved, open_game, open_save, played, press_squares, run_of,
  save_of, text, tray, trunk,
}
import ../rules/workshop { Move }

with test_tabs

fn open_with_unsaved_tray() -> BrowserTab {
  tab = open_game([])
  tab.set_storage_full(true)
  make_for(tab, "Almaz tray · 12", :thin)
  expect tab.is_visible(not_saved)
  tab.click("Dismiss")
  expect not tab.is_visible(not_saved)
  tab
}

test "each move that can't be saved brings the message back, until one saves them all" {
  tab = open_with_unsaved_tray()
  make_for(tab, "Dawit plane · 3", :thin)
  expect tab.is_visible(not_saved) and tab.has_text(css("[aria-live], [role=alert]"), not_saved)
  tab.set_storage_full(false)
  make_for(tab, "Hirut lamp · 4", :thin)
  expect not tab.is_visible(not_saved)
  tab.reload()
  expect text(tab, ".tally p") == "77 in stock + 19 in objects + 0 waste = 96 squares"
}

test "a tab with unsaved moves gives way to another tab's game, says so, and saves again" {
  first = open_with_unsaved_tray()
  first.set_storage_full(false)
  open_tab("/").click("Promise it")
  expect text(first, "span.stock, .promises li b") == "Almaz’s coffee tray | 96 in stock"
  expect first.is_visible(moves_lost)
  make_for(first, "Dawit plane · 3", :thin)
  expect not first.is_visible(moves_lost) and not first.is_visible(not_saved)
  first.reload()
  expect text(first, "span.stock, .promises li b") == "Almaz’s coffee tray | 93 in stock"
}

// What ought to be so. `known` is the save as the tab last saw it, and the Bools are its messages.
data Model {
  saved: List<Move>,
  known: List<Move>,
  shown: List<Move>,
  is_full: Bool = true,
  says_not_saved: Bool = false,
  says_lost: Bool = false,
}

fn Model.look(edit self) {
  if @saved == @known { return }
  if @shown != @known { (@says_not_saved, @says_lost) = (false, true) }
  (@known, @shown) = (@saved, @saved)
}

fn Model.try_move(edit self, next: [Move]) {
  before = copy @shown
  @look()
  if @shown != before { return }
  @shown = next.list()
  if not @is_full { (@saved, @known) = (@shown, @shown) }
  (@says_not_saved, @says_lost) = (@shown != @saved, false)
}

type Step = move | toggle_room | dismiss | other_tab | reload

const steps: List<Step> = [
  :move, :move, :move, :move, :move, :toggle_room, :dismiss, :dismiss, :other_tab, :other_tab,
  :reload,
]

// A game with one move more or fewer. No two have the same year.
fn next_to(moves: [Move], edit rng: random.Rng) -> List<Move> {
  if moves.size > 6 or (moves.size > 1 and rng.below(3) == 0) {
    moves[..moves.size - 1].list()
  } else {
    moves.list() + [:close_shop]
  }
}

test "whatever storage and other tabs do, the game that's shown is saved or the page says not" {
  set_time_limit(5m)
  var rng = random.new(each(0..8))
  start: List<Move> = [:make(trunk, run_of(0, 18))]
  var model = Model { saved: start, known: start, shown: start }
  tab = open_game(start)
  for _ in 0..24 {
    tab.set_storage_full(model.is_full)
    match steps[rng.below(steps.size)] {
      :move => {
        next = next_to(model.shown, edit rng)
        tab.click(if next.size < model.shown.size { "Undo" } else { "Let time pass" })
        if tab.is_visible("Send them away") { tab.click("Send them away") }
        wait(1s)
        model.try_move(next)
      }
      :toggle_room => model.is_full = not model.is_full
      :dismiss => {
        while tab.is_visible("Dismiss") { tab.click(css(".toast:last-child [aria-label=Dismiss]")) }
        (model.says_not_saved, model.says_lost) = (false, false)
      }
      :other_tab => {
        is_heard = rng.below(2) == 0
        model.saved = next_to(model.saved, edit rng)
        tab.set_storage_full(false)
        tab.store(:local, "drum", save_of(model.saved), is_heard: is_heard)
        if is_heard { model.look() }
      }
      :reload => {
        tab.reload()
        model = Model {
          saved: model.saved,
          known: model.saved,
          shown: model.saved,
          is_full: model.is_full,
        }
      }
    }

    expect tab.stored(:local, "drum") == save_of(model.saved)
    expect text(tab, "#year") == "{played(model.shown).year}"
    expect (tab.is_visible(not_saved), tab.is_visible(moves_lost))
      == (model.says_not_saved, model.says_lost)
  }
}

test "a tab that slept gives way at its next move, to a save of any sort, and leaves that as it is" {
  tab = open_with_unsaved_tray()
  tab.set_storage_full(each(false, true))
  (theirs, shows) = each(
    (" " + save_of([:promise(tray)]), "96 in stock"),
    (
      save_of([:close_shop, :take_apart(9)]),
      "This saved game doesn’t fit the rules. 1 of its 2 moves could be played.",
    ),
    ("broken save", "There’s a saved game here that can’t be read."),
  )

  tab.store(:local, "drum", theirs, is_heard: false)
  make_for(tab, "Dawit plane · 3", :thin)
  expect tab.is_visible(shows) and tab.stored(:local, "drum") == theirs
  expect tab.texts(css(".toast > span")) == [not_done, moves_lost]
}

test "an answer is dropped if the unsaved moves were lost while the question was open" {
  tab = open_with_unsaved_tray()
  tab.click("Let time pass")
  tab.set_storage_full(false)
  open_tab("/").click("Promise it")
  tab.click("Send them away")
  expect text(tab, "#year, span.stock") == "1994 | 96 in stock" and tab.is_visible(moves_lost)
  expect tab.stored(:local, "drum") == save_of([:promise(tray)])
}

test "making room by clearing the site's storage loses no unsaved move" {
  tab = open_with_unsaved_tray()
  tab.set_storage_full(false)
  tab.store(:local, "drum", none, is_heard: each(false, true))
  make_for(tab, "Dawit plane · 3", :thin)
  expect tab.count(css(".toast")) == 0
  tab.reload()
  expect text(tab, "span.stock") == "81 in stock"
}

test "a new drum that couldn't replace an unreadable save does so once there's room" {
  tab = open_save("broken save")
  tab.set_storage_full(true)
  for control in ["Cut the drum open", "Replace it"] { tab.click(control) }
  wait(3s)
  expect tab.is_visible(not_saved)
  tab.set_storage_full(false)
  (controls, save) = each(
    (["Promise it"].list(), save_of([:promise(tray)])),
    (["Start again", "Fetch a new drum"].list(), `{"is_drum_open":false,"moves":[]}`),
  )

  for control in controls { tab.click(control) }
  expect tab.stored(:local, "drum") == save and not tab.is_visible(not_saved)
  expect tab.stored(:local, "drum.unread") == "broken save"
}

test "the message shows just while the game differs from the one that's stored" {
  tab = open_game([])
  press_squares(tab, "A1, B1, C1, D1, E1, F1, G1, H1, I1, J1, K1, L1")
  tab.click("Make it")
  tab.set_storage_full(true)
  tab.click("Undo")
  expect text(tab, "span.stock") == "96 in stock" and tab.is_visible(not_saved)
  tab.click("Make it")
  expect text(tab, "span.stock") == "84 in stock" and not tab.is_visible(not_saved)
  for control in ["Start again", "Fetch a new drum"] { tab.click(control) }
  expect tab.is_visible("Cut the drum open") and tab.is_visible(not_saved)
  tab.reload()
  expect text(tab, "span.stock") == "84 in stock" and not tab.is_visible(not_saved)
}
