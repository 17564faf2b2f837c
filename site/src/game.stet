// The game that's being played. Only its moves are saved, and the ledger is worked out from them,
// so not even a save that was edited by hand can break the ledger's rules.
import json { Json }
import storage
import widgets/toasts
import ./questions { Question }
import ./rules/square { last_year }
import ./rules/workshop { Move }

const save_key = "drum"

data Saved { is_drum_open: Bool = false, moves: List<Move> = [] }
Saved is Json

// A slot that has failed to save stops showing what's stored. So one reads, and another writes.
live store = storage.slot(save_key, Saved {})
live writer = storage.slot(save_key, Saved {}, shows_notice: false)
live other_tabs = storage.watch(save_key, on.outside_change: catch_up())

// A game that the browser refused to save goes on in this tab. `over` is the text that it would
// have replaced.
data Unsaved { game: Saved, over: Text? }

var unsaved: Unsaved? = none

pub live is_unreadable = @store.is_unreadable and @unsaved is none

// A slot keeps its last value when another tab saves something that it can't read.
live saved = @unsaved?.game else if @is_unreadable { Saved {} } else { @store.value }
live replayed = workshop.replay(@saved.moves)

pub live is_drum_open = @saved.is_drum_open
pub live book = @replayed.0
pub live moves_saved = @saved.moves.size
pub live moves_played = @replayed.1
pub live is_over = @book.year == last_year
pub live stock = @book.tally().stock
pub live visits = workshop.visits(@book)

type Stored = game(Saved) | unreadable(text: Text?)

fn stored() -> Stored {
  if @is_unreadable { :unreadable(Storage.get(:local, save_key)) } else { :game(@saved) }
}

// Whether `next` has every move that was stored, or else is that game one move earlier.
pub spec fn is_onward_or_one_back(before: Stored, next: Saved) -> Bool {
  before is :game(game)
    and (next.moves.starts_with(game.moves)
      or (game.moves.starts_with(next.moves) and next.moves.size == game.moves.size - 1))
}

// Returns whether the game became `next`. If there's a question, the player has to agree first.
fn save(shown: Stored, next: Saved, question: Question?) -> Bool {
  if question is some(asked) and not await questions.ask(asked) { return false }
  replace_save(shown, next)
}

table Warning | text: Str {
  not_done    | "The game was changed in another tab, so this wasn’t done."
  not_saved   | "Your changes couldn't be saved on this device."
  lost        | "This tab’s unsaved moves are lost, because another tab changed the game."
}

// Only a toast with a button can be taken away again, which is done by stopping this.
action warn(warning: Warning) {
  restart if running for warning

  _ = await toasts.show_with_button(warning.text, "OK", kind: :warning, duration: 0s)
}

// Takes in what another tab has saved, which wins over any unsaved moves. If storage has only been
// cleared, there's no game for them to give way to.
fn catch_up() {
  @store.read_again()
  ours = @unsaved else return
  newest = Storage.get(:local, save_key) else return
  if newest == ours.over { return }
  @unsaved = none
  warn.stop_for(:not_saved)
  warn(:lost)
}

// Another tab may have changed the game while this one slept, or while a question was open. This
// one then catches up, saves nothing of its own, and returns false.
fn replace_save(shown: Stored, next: Saved) -> Bool {
  catch_up()
  if stored() != shown {
    warn(:not_done)
    return false
  }

  // A slot doesn't write a value that it already holds, even over text that it can't read.
  if @is_unreadable { @writer.set(Saved {}) }
  @writer.set(next)
  @store.read_again()
  warn.stop()
  if @store.value == next and not @store.is_unreadable {
    @unsaved = none
  } else {
    @unsaved = Unsaved { game: next, over: Storage.get(:local, save_key) }
    warn(:not_saved)
  }

  true
}

// Saves the moves that were played, less the last `undone` and then with `added`. Any that weren't
// played are lost, so that's asked too, along with the caller's question.
fn save_moves(undone: Size, added: [Move], question: Question?) -> Bool {
  (shown, played) = (copy @saved, @moves_played)
  next = Saved { is_drum_open: true, moves: shown.moves[..played - undone].list() + added }
  unplayed = shown.moves.size - played
  if unplayed == 0 { return await save(:game(shown), next, question) }
  await save(:game(shown), next, questions.lose_unplayed_moves(unplayed, question))
}

pub fn open_drum() -> Bool {
  shown = stored()
  if shown is :game(game) {
    return await save(shown, Saved { ..game, is_drum_open: true }, none)
  }

  await save(shown, Saved { is_drum_open: true }, questions.replace_unreadable_save)
}

pub fn play(move: Move, question: Question? = none) -> Bool {
  await save_moves(0, [move], question)
}

// Returns the move that was taken back.
pub fn undo() -> Move? {
  undone = copy try @saved.moves[..@moves_played].last()
  if await save_moves(1, [], none) { undone } else { none }
}

pub fn start_again() -> Bool { await save(stored(), Saved {}, questions.start_again) }
