// The game that's being played. Only its moves are saved, and the ledger is worked out from them,
// so not even a save that was edited by hand can break the ledger's rules.
import json { Json }
import storage
import ./rules/square { last_year }
import ./rules/workshop { Move }

data Saved { is_drum_open: Bool = false, moves: List<Move> = [] }
Saved is Json

live store = storage.slot("drum", Saved {})
live replayed = workshop.replay(@store.value.moves)

pub live is_drum_open = @store.value.is_drum_open
pub live book = @replayed.0
pub live moves_played = @replayed.1
pub live is_over = @book.year == last_year
pub live stock = @book.tally().stock
pub live visits = workshop.visits(@book)

pub fn open_drum() { @store.change(saved => saved.is_drum_open = true) }

// A tab that has been asleep may be showing an old game. It then catches up, saves nothing of its
// own, and returns false.
fn save(next: Saved) -> Bool {
  shown = copy @store.value
  @store.change(newest => {
    if newest != shown { return false }
    newest = copy next
    true
  })
}

// Anything after the moves that were played is dropped first, since the rules have refused it.
pub fn play(move: Move) {
  _ = save(Saved { is_drum_open: true, moves: @store.value.moves[..@moves_played].list() + [move] })
}

// Returns the move that was taken back.
pub fn undo() -> Move? {
  var moves = @store.value.moves[..@moves_played].list()
  undone = try moves.pop()
  if save(Saved { is_drum_open: true, moves }) { undone } else { none }
}

pub fn start_again() { _ = save(Saved {}) }
