// Steps that the page's tests share.
import json
import test_tabs { BrowserTab, css, open_blank_tab, wait }
import ./rules/chalk { Preference }
import ./rules/drum { SquareId }
import ./rules/households { Need }
import ./rules/ledger { Ledger }
import ./rules/workshop { Move }

pub const plane = Need { household: :dawit, kind: :plane, from: 1994, until: 1997 }
pub const hinges = Need { household: :bekele, kind: :hinges, from: 1994, until: 2003 }
pub const lamp = Need { household: :hirut, kind: :lamp, from: 1994, until: 1997 }
pub const tray = Need { household: :almaz, kind: :tray, from: 1994, until: 2000 }
pub const stove = Need { household: :zemzem, kind: :stove, from: 1994, until: 2000 }
pub const can = Need { household: :tolosa, kind: :can, from: 1994, until: 2003 }
pub const trunk = Need { household: :semhar, kind: :trunk, from: 1994, until: 1999 }
pub const sign = Need { household: :gizaw, kind: :sign, from: 1994, until: 1997 }
pub const iddir_stove = Need { household: :tsehay, kind: :stove, from: 1994, until: 2003 }
pub const loom_lamp = Need { household: :gizaw, kind: :lamp, from: 1997, until: 2003 }
pub const study_lamp = Need { household: :dawit, kind: :lamp, from: 2003, until: 2006 }

// What the page says about a move that it didn't save.
pub const not_done = "The game was changed in another tab, so this wasn’t done."
pub const not_saved = "Your changes couldn't be saved on this device."
pub const moves_lost = "This tab’s unsaved moves are lost, because another tab changed the game."

// So many squares of the drum, in order from `first`. A row has 12, and the lid starts at 72.
pub fn run_of(first: Int, count: Size) -> List<SquareId> {
  List.filled_by(count, at => SquareId(first + at))
}

// In 1997 Hirut gives back her lamp, which is object 2, and Gizaw asks for one.
pub fn lamp_given_back(first: Int) -> List<Move> {
  [
    :make(sign, run_of(0, 10)),
    :make(plane, run_of(24, 3)),
    :make(lamp, run_of(first, 4)),
    :close_shop,
  ]
}

// Tsehay is in the order book. Zemzem's stove is worn in 1998, and is given back in 2000.
pub fn stove_given_back() -> List<Move> {
  [
    :promise(iddir_stove),
    :make(stove, run_of(12, 10) + run_of(24, 10)),
    :close_shop,
    :close_shop,
    :patch(0, [72, 73, 75, 76]),
    :close_shop,
  ]
}

pub fn played(moves: [Move]) -> Ledger {
  var ledger = Ledger()
  for move in moves { workshop.play(edit ledger, move) }
  ledger
}

// The saved format, written out again so that a change to the page's would be noticed.
data SavedFormat is json.Json { is_drum_open: Bool, moves: List<Move> }

pub fn save_of(moves: [Move]) -> Text {
  json.encode(SavedFormat { is_drum_open: true, moves: moves.list() })
}

pub fn open_save(save: Str) -> BrowserTab {
  tab = open_blank_tab()
  tab.store(:local, "drum", save)
  tab.visit("/")
  tab
}

// Opens the page on a saved game.
pub fn open_game(moves: [Move]) -> BrowserTab { open_save(save_of(moves)) }

pub fn square(name: Str) -> Text {
  "#square-{drum.all_squares.first_where(id => drum.name_of(id) == name) else panic("no such square")}"
}

// It uses the keys, since a click on the sheet would move the test to Chromium.
pub fn press_squares(tab: BrowserTab, names: Str) {
  for name in names.split(',') { tab.press_in(css(square(name.trim())), "enter") }
}

pub fn text(tab: BrowserTab, selector: Str) -> Text { tab.texts(css(selector)).join(" | ") }

pub fn make_for(tab: BrowserTab, caller: Str, fill: Preference) {
  for control in [caller, "Fill with {fill.name}", "Make it"] { tab.click(control) }
}

// It sends away anyone who's waiting, and outwaits the guard against a double click.
pub fn let_time_pass(tab: BrowserTab) {
  tab.click("Let time pass")
  if tab.is_visible("Send them away") { tab.click("Send them away") }
  wait(1s)
}
