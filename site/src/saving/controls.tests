// Steps for the tests that try every control that can change the saved game.
import random
import test_tabs { BrowserTab }
import ../helpers { open_game }
import ../rules/workshop { Move }

pub const controls: List<Text> = [
  "Make it", "Patch it", "Take it apart", "Let time pass", "Undo", "Start again",
]

// Whether a control is sure to be there for a player whose next move is this one.
fn can_use(control: Str, next: Move) -> Bool {
  match control {
    "Make it" => next is :make(_, _)
    "Patch it" => next is :patch(_, _)
    "Take it apart" => next is :take_apart(_)
    else => true
  }
}

// Opens a game at a drawn point where the control can be used, and gives the number of moves so
// far.
pub fn open_before(control: Str, moves: [Move], edit rng: random.Rng) -> (BrowserTab, Int) {
  points = List.filled_by(moves.size, at => at).filter(at => at > 0 and can_use(control, moves[at]))
  shown = points[rng.below(points.size)]

  // Undo brings up that move's caller, with their chalk.
  tab = open_game(moves[..shown + 1])
  tab.click("Undo")
  (tab, shown)
}
