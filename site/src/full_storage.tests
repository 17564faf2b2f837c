// Playing on while the browser refuses to save.
import random
import test_tabs { BrowserTab, css, open_tab, wait }
import ./helpers { open_game, played, run_of, save_of, text, trunk }
import ./rules/workshop { Move }

with test_tabs

const not_saved = "Your changes couldn't be saved on this device."
const lost = "This tab’s unsaved moves are lost, because another tab changed the game."

fn make_for(tab: BrowserTab, caller: Str) {
  for control in [caller, "Fill with thin", "Make it"] { tab.click(control) }
}

fn open_with_unsaved_tray() -> BrowserTab {
  tab = open_game([])
  tab.set_storage_full(true)
  make_for(tab, "Almaz tray · 12")
  expect tab.is_visible(not_saved)
  tab.click("Dismiss")
  expect not tab.is_visible(not_saved)
  tab
}

test "each move that can't be saved brings the message back, until one saves them all" {
  tab = open_with_unsaved_tray()
  make_for(tab, "Dawit plane · 3")
  expect tab.is_visible(not_saved) and tab.has_text(css("[aria-live], [role=alert]"), not_saved)
  tab.set_storage_full(false)
  make_for(tab, "Hirut lamp · 4")
  expect not tab.is_visible(not_saved)
  tab.reload()
  expect text(tab, "span.stock") == "77 in stock"
}

test "a tab with unsaved moves gives way to another tab's game, says so, and saves again" {
  first = open_with_unsaved_tray()
  first.set_storage_full(false)
  open_tab("/").click("Promise it")
  expect text(first, "span.stock, .promises li b") == "Almaz’s coffee tray | 96 in stock"
  expect first.is_visible(lost)
  make_for(first, "Dawit plane · 3")
  expect not first.is_visible(lost) and not first.is_visible(not_saved)
  first.reload()
  expect text(first, "span.stock, .promises li b") == "Almaz’s coffee tray | 93 in stock"
}

// What ought to be so. `known` is the save as the tab last saw it, and the Bools are its messages.
data Model {
  saved: List<Move>,
  known: List<Move>,
  shown: List<Move>,
  is_full: Bool = true,
  says_not_saved: Bool = false,
  says_lost: Bool = false,
}

fn Model.look(edit self) {
  if @saved == @known { return }
  if @shown != @known { (@says_not_saved, @says_lost) = (false, true) }
  (@known, @shown) = (@saved, @saved)
}

fn Model.try_move(edit self, next: [Move]) {
  before = copy @shown
  @look()
  if @shown != before { return }
  @shown = next.list()
  if not @is_full { (@saved, @known) = (@shown, @shown) }
  (@says_not_saved, @says_lost) = (@shown != @saved, false)
}

type Step = move | toggle_room | dismiss | other_tab | reload

const steps: List<Step> = [
  :move, :move, :move, :move, :move, :toggle_room, :dismiss, :dismiss, :other_tab, :other_tab,
  :reload,
]

// A game with one move more or fewer. No two have the same year.
fn next_to(moves: [Move], edit rng: random.Rng) -> List<Move> {
  if moves.size > 6 or (moves.size > 1 and rng.below(3) == 0) {
    moves[..moves.size - 1].list()
  } else {
    moves.list() + [:close_shop]
  }
}

test "whatever storage and other tabs do, the game that's shown is saved or the page says not" {
  set_time_limit(5m)
  var rng = random.new(each(0..12))
  start: List<Move> = [:make(trunk, run_of(0, 18))]
  var model = Model { saved: start, known: start, shown: start }
  tab = open_game(start)
  for _ in 0..24 {
    tab.set_storage_full(model.is_full)
    match steps[rng.below(steps.size)] {
      :move => {
        next = next_to(model.shown, edit rng)
        tab.click(if next.size < model.shown.size { "Undo" } else { "Let time pass" })
        if tab.is_visible("Send them away") { tab.click("Send them away") }
        wait(1s)
        model.try_move(next)
      }
      :toggle_room => model.is_full = not model.is_full
      :dismiss => {
        while tab.is_visible("Dismiss") { tab.click(css(".toast:last-child [aria-label=Dismiss]")) }
        (model.says_not_saved, model.says_lost) = (false, false)
      }
      :other_tab => {
        is_heard = rng.below(2) == 0
        model.saved = next_to(model.saved, edit rng)
        tab.set_storage_full(false)
        tab.store(:local, "drum", save_of(model.saved), is_heard: is_heard)
        if is_heard { model.look() }
      }
      :reload => {
        tab.reload()
        model = Model {
          saved: model.saved,
          known: model.saved,
          shown: model.saved,
          is_full: model.is_full,
        }
      }
    }

    expect tab.stored(:local, "drum") == save_of(model.saved)
    expect text(tab, "#year") == "{played(model.shown).year}"
    expect (tab.is_visible(not_saved), tab.is_visible(lost))
      == (model.says_not_saved, model.says_lost)
  }
}
