import ../game

// It says what's wrong with the saved game, if anything is.
pub view SaveNotice() {
  if game.is_unreadable {
    <p class="notice alert warning" role="alert">"There’s a saved game here that can’t be read."</p>
  } else if game.moves_played < game.moves_saved {
    <p class="notice alert warning" role="alert">
      "This saved game doesn’t fit the rules. "
      "{game.moves_played} of its {game.moves_saved.with_noun("move", "moves")} could be played."
    </p>
  }
}
