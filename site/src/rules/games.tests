// Whole games, for these tests and for others that need one.
import random
import ../helpers { run_of }
import ./chalk
import ./drum { SquareId }
import ./households { Household, circumstance }
import ./job
import ./ledger { Ledger }
import ./serving
import ./workshop { Move, Visit }

// This player usually puts thick steel where the wear is, and saves the most traveled square for
// short jobs.
fn choose_squares(book: Ledger, visit: Visit, edit rng: random.Rng) -> List<SquareId> {
  wanted = visit.squares_wanted(book)
  thick = if rng.below(4) == 0 { 0 } else { min(wanted, visit.need.kind.hard_slots) }
  var chosen = chalk.filled(book, [], thick, :thick)
  veteran = chalk.stock(book)
    .filter(id => not chosen.has(id))
    .max_by(id => book.squares[id].lives().size * 100 + book.squares[id].thickness)
  if visit.need.until - book.year <= 4 and chosen.size < wanted and veteran is some(id) {
    chosen.push(id)
  }

  chalk.filled(book, chosen, wanted, :thin)
}

fn record(edit book: Ledger, edit moves: List<Move>, move: Move) {
  workshop.play(edit book, move)
  moves.push(move)
}

pub fn whole_game(seed: Int) -> List<Move> {
  var book = Ledger(), moves = List<Move>(), rng = random.new(seed)
  while book.year < 2024 {
    var visits = workshop.visits(book)
    for visit in visits {
      if visit.stage is :finished(id) { record(edit book, edit moves, :take_apart(id)) }
    }

    rng.shuffle(edit visits)
    for visit in visits {
      if not (0 < visit.squares_wanted(book) <= chalk.stock(book).size) { continue }
      squares = choose_squares(book, visit, edit rng)
      move: Move = if visit.stage is :worn(id) {
        :patch(id, squares)
      } else {
        :make(visit.need, squares)
      }

      record(edit book, edit moves, move)
    }

    record(edit book, edit moves, :close_shop)
  }

  moves
}

// This player uses up the stock on everyone who can't be handed something.
fn spending_move(book: Ledger, edit rng: random.Rng) -> Move {
  stock = chalk.stock(book)
  var moves = List<Move>()
  for visit in workshop.visits(book) {
    if visit.stage is :finished(id) and serving.offers(book, id).is_empty() {
      moves.push(:take_apart(id))
    }

    wanted = visit.squares_wanted(book)
    is_offered = book.tenures.any(tenure => serving.offers(book, tenure.object).has(visit.need))
    if is_offered or wanted > stock.size { continue }
    first = rng.below(stock.size - wanted + 1)
    if job.move_for(visit, stock[first..first + wanted]) is some(move) { moves.push(move) }
  }

  if moves.is_empty() { :close_shop } else { moves[rng.below(moves.size)] }
}

// In 2009 Gizaw gives back a sound stove, but taking it apart wouldn't give enough for Almaz's. The
// seed was searched for, since only one game in a hundred comes to such a pass.
pub fn short_of_a_stove() -> List<Move> {
  var book = Ledger(), moves = List<Move>(), rng = random.new(768)
  for _ in 0..36 {
    move = spending_move(book, edit rng)
    record(edit book, edit moves, move)
  }

  moves
}

// In 2009 there's no stock. Zemzem's hinges are back with four holes, and Tsehay has given back
// sound ones, which would give only three squares.
pub fn short_of_hinges() -> List<Move> {
  // A job with no squares is filled with thick ones.
  jobs: List<(Int, Household, List<SquareId>)> = [
    (1994, :dawit, run_of(12, 3)),
    (1994, :bekele, [72, 73, 64, 65]),
    (1994, :zemzem, run_of(24, 20)),
    (1994, :semhar, run_of(0, 12) + run_of(15, 6)),
    (2003, :tsehay, [13, 14, 60, 74]),
    (2006, :zemzem, run_of(64, 4)),
    (2006, :hirut, []),
    (2009, :almaz, []),
    (2009, :dawit, []),
    (2009, :tolosa, []),
  ]

  var book = Ledger(), moves = List<Move>()
  for (year, household, squares) in jobs {
    while book.year < year { record(edit book, edit moves, :close_shop) }
    visit = workshop.visits(book)
        .first_where(caller => caller.need.household == household and caller.stage == :asking)
      else panic("they aren't asking")
    chalked = chalk.filled(book, squares, visit.need.kind.size, :thick)
    record(edit book, edit moves, :make(visit.need, chalked))
  }

  moves
}

test "with care, a square can live nine lives, and most orders can be served" {
  (book, _) = workshop.replay(whole_game(0))
  expect book.squares.map(square => square.lives().size).max() == 9
  placed = workshop.placed_orders(book)
  expect placed.size == 35
  expect placed.count(need => workshop.end_of_need(book, need)?.possession == :had_it) == 29
}

test "after every move of a game, things are where their wear and their owners would put them" {
  set_time_limit(120s)
  var book = Ledger()
  for move in whole_game(each(1..=6)) {
    workshop.play(edit book, move)
    standing = book.tenures.filter(tenure => tenure.status != :gone)
    loose = book.squares.count(square => square.place is :stock | :waste)
    expect standing.sum(tenure => tenure.need.kind.size) + loose == 96

    stages = workshop.visits(book).map(visit => visit.stage)
    for id in 0..book.objects.size {
      tenure = book.tenure_of(id)
      parts = book.parts(id)
      expect parts.map(part => part.slot) == List.filled_by(parts.size, slot => slot)
      expect (tenure.status == :worn) == stages.has(:worn(id))
      expect (tenure.status == :finished) == stages.has(:finished(id))

      has_hole = parts.any(part => part.thickness <= 300)
      if tenure.status == :worn { expect has_hole }
      if tenure.status == :in_use and has_hole {
        expect circumstance(tenure.need.household, book.year) is :poor | :away
      }
    }
  }
}
