// The game that's being played. Only its moves are saved, and the ledger is worked out from them,
// so not even a save that was edited by hand can break the ledger's rules.
import ./questions { Question }
import ./rules/square { last_year }
import ./rules/workshop { Move }
import ./saving/store { GameRecord }
import ./saving/this_tab { Snapshot }

live replayed = workshop.replay(this_tab.record.moves)

pub live is_unreadable = this_tab.is_unreadable
pub live is_drum_open = this_tab.record.is_drum_open
pub live ledger = @replayed.0
pub live moves_saved = this_tab.record.moves.size
pub live moves_played = @replayed.1
pub live is_over = @ledger.year == last_year
pub live stock = @ledger.tally().stock
pub live visits = workshop.visits(@ledger)

pub fn open_drum() -> Bool {
  shown = this_tab.snapshot()
  if shown is :game(game) {
    return await ask_then_replace(shown, GameRecord { ..game, is_drum_open: true }, none)
  }

  await ask_then_replace(
    shown,
    GameRecord { is_drum_open: true },
    questions.replace_unreadable_save,
  )
}

pub fn play(move: Move, question: Question? = none) -> Bool {
  await change_moves(0, [move], question)
}

// Returns the move that was taken back.
pub fn undo() -> Move? {
  undone = copy try this_tab.record.moves[..@moves_played].last()
  if await change_moves(1, [], none) { undone } else { none }
}

pub fn start_again() -> Bool {
  await ask_then_replace(this_tab.snapshot(), GameRecord {}, questions.start_again)
}

// Keeps the moves that were played, less the last `undone` and then with `added`. Any that weren't
// played are lost, so that's asked too, along with the caller's question.
fn change_moves(undone: Size, added: [Move], question: Question?) -> Bool {
  (shown, played) = (copy this_tab.record, @moves_played)
  next = GameRecord { is_drum_open: true, moves: shown.moves[..played - undone].list() + added }
  unplayed = shown.moves.size - played
  if unplayed == 0 { return await ask_then_replace(:game(shown), next, question) }
  await ask_then_replace(:game(shown), next, questions.lose_unplayed_moves(unplayed, question))
}

// Returns whether the game became `next`. If there's a question, the player has to agree first.
fn ask_then_replace(shown: Snapshot, next: GameRecord, question: Question?) -> Bool {
  if question is some(asked) and not await questions.ask(asked) { return false }
  this_tab.replace_if_unchanged(shown, next)
}

// Whether `next` has every move that was shown, or else is that game one move earlier.
pub spec fn is_onward_or_one_back(before: Snapshot, next: GameRecord) -> Bool {
  before is :game(game)
    and (next.moves.starts_with(game.moves)
      or (game.moves.starts_with(next.moves) and next.moves.size == game.moves.size - 1))
}
