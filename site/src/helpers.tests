// Steps that the page's tests share.
import json
import test_tabs { BrowserTab, css, open_blank_tab }
import ./rules/drum { SquareId }
import ./rules/households { Need }
import ./rules/ledger { Ledger }
import ./rules/workshop { Move }

pub const plane = Need { household: :dawit, kind: :plane, from: 1994, until: 1997 }
pub const hinges = Need { household: :bekele, kind: :hinges, from: 1994, until: 2003 }
pub const lamp = Need { household: :hirut, kind: :lamp, from: 1994, until: 1997 }
pub const tray = Need { household: :almaz, kind: :tray, from: 1994, until: 2000 }
pub const stove = Need { household: :zemzem, kind: :stove, from: 1994, until: 2000 }
pub const can = Need { household: :tolosa, kind: :can, from: 1994, until: 2003 }
pub const trunk = Need { household: :semhar, kind: :trunk, from: 1994, until: 1999 }

// So many squares of the drum, in order from `first`. A row has 12, and the lid starts at 72.
pub fn run_of(first: Int, count: Size) -> List<SquareId> {
  List.filled_by(count, at => SquareId(first + at))
}

pub fn played(moves: [Move]) -> Ledger {
  var book = Ledger()
  for move in moves { workshop.play(edit book, move) }
  book
}

data Saved is json.Json { is_drum_open: Bool, moves: List<Move> }

pub fn save_of(moves: [Move]) -> Text {
  json.encode(Saved { is_drum_open: true, moves: moves.list() })
}

pub fn open_save(save: Str) -> BrowserTab {
  tab = open_blank_tab()
  tab.store(:local, "drum", save)
  tab.visit("/")
  tab
}

// Opens the page on a saved game.
pub fn open_game(moves: [Move]) -> BrowserTab { open_save(save_of(moves)) }

pub fn square(name: Str) -> Text {
  "#square-{drum.all_squares.first_where(id => drum.name_of(id) == name) else panic("no such square")}"
}

// It uses the keys, since a click on the sheet would move the test to Chromium.
pub fn press_squares(tab: BrowserTab, names: Str) {
  for name in names.split(',') { tab.press_in(css(square(name.trim())), "enter") }
}

pub fn text(tab: BrowserTab, selector: Str) -> Text { tab.texts(css(selector)).join(" | ") }
