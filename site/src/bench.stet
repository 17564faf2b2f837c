// The work in hand: whose turn it is, and which squares are chalked for them.
import ./game
import ./rules/chalk { Preference, Stroke }
import ./rules/drum { SquareId }
import ./rules/households { Need }
import ./rules/job
import ./views/sheet

var chosen: Need? = none
var marks = Map<Need, List<SquareId>>()

pub live visit = game.visits.first_where(visit => visit.need == @chosen) else game.visits.first()
pub live wanted = @visit?.squares_wanted(game.ledger) else 0
pub live has_enough_stock = 0 < @wanted <= game.stock

// Marks can outlast their squares, which may have gone to another caller or in another tab.
live settled: List<SquareId> = if @visit is some(visit) and @marks.get(visit.need) is some(marked) {
  marked.filter(id => game.ledger.squares[id].place == :stock).first_items(@wanted).list()
} else {
  []
}

// This includes the stroke that's being dragged.
pub live chalked = if sheet.drag is some(stroke) {
  chalk.after_stroke(game.ledger, @settled, stroke, @wanted)
} else {
  @settled
}

// The next caller who's waiting, going round from this one. Those who were passed over get no
// second turn if they're in the order book or there isn't enough stock for them, or the round would
// never end.
pub live next_visit = {
  here = game.visits.find_where(visit => visit == @visit) else 0
  game.visits[here..].first_where(visit => visit.is_waiting() and visit != @visit)
    else game.visits[..here].first_where(
      visit => visit.is_waiting()
        and not visit.is_promised(game.ledger)
        and visit.squares_wanted(game.ledger) <= game.stock
    )
}

pub fn turn_to(need: Need) { @chosen = need }

pub fn clear() {
  @chosen = none
  @marks = Map()
}

pub fn mark(squares: [SquareId]) {
  current = @visit else return
  @marks[current.need] = squares.list()
}

pub fn finish_stroke(drawn: Stroke) {
  mark(chalk.after_stroke(game.ledger, @settled, drawn, @wanted))
}

pub fn fill(preference: Preference) {
  mark(chalk.filled(game.ledger, @settled, @wanted, preference))
}

// The move that makes or patches the caller's thing, once there's enough chalk.
pub live job_move = if @visit is some(visit) and @settled.size == @wanted {
  job.move_for(visit, @settled)
} else {
  none
}

// Takes back the last move, and puts its caller and their chalk back as they were.
pub action undo() {
  skip if running

  (need, squares) = match await game.undo() else return {
    :make(need, squares) => (need, squares)
    :patch(object, squares) => (game.ledger.tenure_of(object).need, squares)
    :take_apart(object) => (game.ledger.tenure_of(object).need, List<SquareId>())
    :close_shop => return clear()
    :promise(need) => return turn_to(need)
    :hand_on(object, _) => return turn_to(game.ledger.tenure_of(object).need)
  }

  turn_to(need)
  mark(squares)
}
