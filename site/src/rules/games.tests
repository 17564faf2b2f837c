// Whole games, for these tests and for others that need one.
import random
import ../helpers { run_of }
import ./chalk
import ./drum { SquareId }
import ./households { Household, circumstance }
import ./job
import ./ledger { Ledger }
import ./serving
import ./workshop { Move, Visit }

// This player usually puts thick steel where the wear is, and saves the most traveled square for
// short jobs.
fn choose_squares(ledger: Ledger, visit: Visit, edit rng: random.Rng) -> List<SquareId> {
  wanted = visit.squares_wanted(ledger)
  thick = if rng.below(4) == 0 { 0 } else { min(wanted, visit.need.kind.hard_slots) }
  var chosen = chalk.filled(ledger, [], thick, :thick)
  veteran = chalk.stock(ledger)
    .filter(id => not chosen.has(id))
    .max_by(id => ledger.squares[id].lives().size * 100 + ledger.squares[id].thickness)
  if visit.need.until - ledger.year <= 4 and chosen.size < wanted and veteran is some(id) {
    chosen.push(id)
  }

  chalk.filled(ledger, chosen, wanted, :thin)
}

fn record(edit ledger: Ledger, edit moves: List<Move>, move: Move) {
  workshop.play(edit ledger, move)
  moves.push(move)
}

pub fn whole_game(seed: Int) -> List<Move> {
  var ledger = Ledger(), moves = List<Move>(), rng = random.new(seed)
  while ledger.year < 2024 {
    var visits = workshop.visits(ledger)
    for visit in visits {
      if visit.stage is :finished(id) { record(edit ledger, edit moves, :take_apart(id)) }
    }

    rng.shuffle(edit visits)
    for visit in visits {
      if not (0 < visit.squares_wanted(ledger) <= chalk.stock(ledger).size) { continue }
      squares = choose_squares(ledger, visit, edit rng)
      move: Move = if visit.stage is :worn(id) {
        :patch(id, squares)
      } else {
        :make(visit.need, squares)
      }

      record(edit ledger, edit moves, move)
    }

    record(edit ledger, edit moves, :close_shop)
  }

  moves
}

// This player uses up the stock on everyone who can't be handed something.
fn spending_move(ledger: Ledger, edit rng: random.Rng) -> Move {
  stock = chalk.stock(ledger)
  var moves = List<Move>()
  for visit in workshop.visits(ledger) {
    if visit.stage is :finished(id) and serving.offers(ledger, id).is_empty() {
      moves.push(:take_apart(id))
    }

    wanted = visit.squares_wanted(ledger)
    is_offered = ledger.tenures.any(tenure => serving.offers(ledger, tenure.object).has(visit.need))
    if is_offered or wanted > stock.size { continue }
    first = rng.below(stock.size - wanted + 1)
    if job.move_for(visit, stock[first..first + wanted]) is some(move) { moves.push(move) }
  }

  if moves.is_empty() { :close_shop } else { moves[rng.below(moves.size)] }
}

// In 2009 Gizaw gives back a sound stove, but taking it apart wouldn't give enough for Almaz's. The
// seed was searched for, since only one game in a hundred comes to such a pass.
pub fn short_of_a_stove() -> List<Move> {
  var ledger = Ledger(), moves = List<Move>(), rng = random.new(768)
  for _ in 0..36 {
    move = spending_move(ledger, edit rng)
    record(edit ledger, edit moves, move)
  }

  moves
}

// In 2009 there's no stock. Zemzem's hinges are back with four holes, and Tsehay has given back
// sound ones, which would give only three squares.
pub fn short_of_hinges() -> List<Move> {
  // A job with no squares is filled with thick ones.
  jobs: List<(Int, Household, List<SquareId>)> = [
    (1994, :dawit, run_of(12, 3)),
    (1994, :bekele, [72, 73, 64, 65]),
    (1994, :zemzem, run_of(24, 20)),
    (1994, :semhar, run_of(0, 12) + run_of(15, 6)),
    (2003, :tsehay, [13, 14, 60, 74]),
    (2006, :zemzem, run_of(64, 4)),
    (2006, :hirut, []),
    (2009, :almaz, []),
    (2009, :dawit, []),
    (2009, :tolosa, []),
  ]

  var ledger = Ledger(), moves = List<Move>()
  for (year, household, squares) in jobs {
    while ledger.year < year { record(edit ledger, edit moves, :close_shop) }
    visit = workshop.visits(ledger)
        .first_where(caller => caller.need.household == household and caller.stage == :asking)
      else panic("they aren't asking")
    chalked = chalk.filled(ledger, squares, visit.need.kind.size, :thick)
    record(edit ledger, edit moves, :make(visit.need, chalked))
  }

  moves
}

test "with care, a square can live nine lives, and most orders can be served" {
  (ledger, _) = workshop.replay(whole_game(0))
  expect ledger.squares.map(square => square.lives().size).max() == 9
  placed = workshop.placed_orders(ledger)
  expect placed.size == 35
  expect placed.count(need => workshop.end_of_need(ledger, need)?.possession == :had_it) == 29
}

test "after every move of a game, things are where their wear and their owners would put them" {
  set_time_limit(120s)
  var ledger = Ledger()
  for move in whole_game(each(1..=6)) {
    workshop.play(edit ledger, move)
    standing = ledger.tenures.filter(tenure => tenure.status != :gone)
    loose = ledger.squares.count(square => square.place is :stock | :waste)
    expect standing.sum(tenure => tenure.need.kind.size) + loose == 96

    stages = workshop.visits(ledger).map(visit => visit.stage)
    for id in 0..ledger.objects.size {
      tenure = ledger.tenure_of(id)
      parts = ledger.parts(id)
      expect parts.map(part => part.slot) == List.filled_by(parts.size, slot => slot)
      expect (tenure.status == :worn) == stages.has(:worn(id))
      expect (tenure.status == :finished) == stages.has(:finished(id))

      has_hole = parts.any(part => part.thickness <= 300)
      if tenure.status == :worn { expect has_hole }
      if tenure.status == :in_use and has_hole {
        expect circumstance(tenure.need.household, ledger.year) is :poor | :away
      }
    }
  }
}
