// The game as this tab has it. That's the stored one, unless the browser has refused to save.
import storage
import ./store { GameRecord }
import ./warnings

// A game that goes on in this tab alone, and the stored text that it would have replaced.
data FailedWrite { record: GameRecord, over: Text? }

var failed_write: FailedWrite? = none

live other_tabs = storage.watch(store.key, on.outside_change: catch_up())

pub live record = @failed_write?.record else store.record
pub live is_unreadable = store.is_unreadable and @failed_write is none

// What the player had in front of them when they clicked. Their click is only about that.
pub type Snapshot = game(GameRecord) | unreadable(text: Text?)

pub fn snapshot() -> Snapshot {
  if @is_unreadable { :unreadable(store.text()) } else { :game(@record) }
}

// Returns whether the game became `next`. It doesn't if another tab has changed it since `shown`,
// while this one slept or while a question was open.
pub fn replace_if_unchanged(shown: Snapshot, next: GameRecord) -> Bool {
  catch_up()
  if snapshot() != shown {
    warnings.move_dropped()
    return false
  }

  is_saved = store.write(next, @is_unreadable)
  @failed_write = if is_saved { none } else { FailedWrite { record: next, over: store.text() } }
  warnings.move_made(is_saved)
  true
}

// Takes in what another tab has saved, which wins over any unsaved moves. If storage has only been
// cleared, there's no game for them to give way to.
fn catch_up() {
  store.read_again()
  ours = @failed_write else return
  newest = store.text() else return
  if newest == ours.over { return }
  @failed_write = none
  warnings.unsaved_moves_lost()
}
