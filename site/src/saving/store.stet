// The browser's copy of the game, which all tabs share.
import json { Json }
import storage
import ../rules/workshop { Move }

pub const key = "drum"

// All that's kept of a game. The ledger is worked out from its moves.
pub data GameRecord { is_drum_open: Bool = false, moves: List<Move> = [] }
GameRecord is Json

// A slot that has failed to save stops showing what's stored. So one reads, and another writes.
live reader = storage.slot(key, GameRecord {})
live writer = storage.slot(key, GameRecord {}, shows_notice: false)

pub live is_unreadable = @reader.is_unreadable

// A slot keeps its last value when another tab saves something that it can't read.
pub live record = if @is_unreadable { GameRecord {} } else { @reader.value }

pub fn text() -> Text? { Storage.get(:local, key) }

pub fn read_again() { @reader.read_again() }

// Returns whether `next` is now the stored game, which it finds out by reading it back.
pub fn write(next: GameRecord, is_over_unreadable: Bool) -> Bool {
  // A slot doesn't write a value that it already holds, even over text that it can't read.
  if is_over_unreadable { @writer.set(GameRecord {}) }
  @writer.set(next)
  read_again()
  @record == next and not @is_unreadable
}
