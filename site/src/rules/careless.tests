// Games by a player who uses any scraps, remakes what could be patched and leaves callers waiting.
import random
import ../helpers { played }
import ./biography
import ./chalk
import ./drum { SquareId }
import ./forecasts
import ./games
import ./households { Need, circumstance }
import ./job
import ./ledger { Ledger }
import ./order_book
import ./serving
import ./wear
import ./workshop { Move, Visit }

fn careless_move(ledger: Ledger, may_promise: Bool, edit rng: random.Rng) -> Move {
  stock = chalk.stock(ledger)
  var moves = List<Move>()
  for visit in workshop.visits(ledger) {
    if visit.stage is :worn(id) | :finished(id) { moves.push(:take_apart(id)) }
    wanted = visit.squares_wanted(ledger)
    if wanted <= stock.size and job.move_for(visit, rng.sample(stock, wanted)) is some(move) {
      moves.push(move)
    }

    if may_promise and visit.stage == :asking and order_book.obstacle(ledger, visit.need) is none {
      moves.push(:promise(visit.need))
    }
  }

  if moves.is_empty() or rng.below(8) == 0 { :close_shop } else { moves[rng.below(moves.size)] }
}

// The chance comes seldom, so this player usually takes it.
fn thrifty_move(ledger: Ledger, edit rng: random.Rng) -> Move? {
  var moves = List<Move>()
  for id in 0..ledger.objects.size {
    for need in serving.offers(ledger, id) { moves.push(:hand_on(id, need)) }
  }

  if moves.is_empty() or rng.below(4) == 0 { none } else { moves[rng.below(moves.size)] }
}

pub data Turn { before: Ledger, move: Move, after: Ledger }

pub fn careless_game(
  seed: Int,
  may_promise: Bool = false,
  may_hand_on: Bool = false,
) -> List<Turn> {
  var ledger = Ledger(), turns = List<Turn>(), rng = random.new(seed)
  while ledger.year < 2024 {
    before = copy ledger
    thrifty = if may_hand_on { thrifty_move(ledger, edit rng) } else { none }
    move = thrifty else careless_move(ledger, may_promise, edit rng)
    workshop.play(edit ledger, move)
    turns.push(Turn { before, move, after: ledger })
  }

  turns
}

// The game as it was at first, then with promises, and then with handing on as well.
pub fn game_of_each_sort(seed: Int) -> List<Turn> {
  (may_promise, may_hand_on) = each((false, false), (true, false), (true, true))
  careless_game(seed, may_promise: may_promise, may_hand_on: may_hand_on)
}

pub fn careless_moves(seed: Int, may_hand_on: Bool = false) -> List<Move> {
  careless_game(seed, may_hand_on: may_hand_on).map(turn => turn.move)
}

test "these games have patches, remakings and things left on the bench" {
  turns = List.filled_by(20, seed => careless_game(seed)).flatten()
  expect turns.any(turn => turn.move is :patch(_, _))
  expect turns.any(
    turn => turn.move is :make(need, _) and turn.before.latest_tenure(need) is not none
  )
  expect turns.any(
    turn => turn.move == :close_shop and turn.before.tenures.any(tenure => tenure.status == :worn)
  )
}

test "every game has 35 orders, ends with an empty bench, and is replayed exactly" {
  turns = game_of_each_sort(each(0..20))
  end = turns[turns.size - 1].after
  expect workshop.replay(turns.map(turn => turn.move)) == (end, turns.size)
  expect end.tenures.all(tenure => tenure.status is :kept | :gone)

  var asked = Set<Need>()
  for turn in turns {
    for visit in workshop.visits(turn.before) {
      if visit.stage == :asking and visit.need.from == turn.before.year { asked.add(visit.need) }
    }
  }

  expect asked.size == 35 and asked == Set.of(workshop.placed_orders(end))

  kept = List.filled_by(end.objects.size, id => id).filter(id => end.tenure_of(id).status == :kept)
  expect biography.keepsakes(end) == kept.map(id => biography.Relative {
    object: id,
    owners: [end.tenure_of(id).need],
    squares: end.parts(id).size,
  })
}

test "an object is remembered as it was when new, whatever has happened to it since" {
  turns = careless_game(each(0..20), may_hand_on: each(false, true))
  end = turns[turns.size - 1].after
  for turn in turns.filter(turn => turn.move is :make(_, _)) {
    id = turn.before.objects.size
    expect biography.parts_when_new(end, id).sorted_by(part => part.slot) == turn.after.parts(id)
  }
}

test "taking a thing apart gives the stock and waste that the counter says, before and after" {
  for turn in careless_game(each(0..20), may_hand_on: each(false, true)) {
    :take_apart(id) = turn.move else continue
    (before, after) = (turn.before.tally(), turn.after.tally())
    gained = biography.Salvage {
      stock: after.stock - before.stock,
      waste: after.waste - before.waste,
    }

    expect biography.salvage(turn.before, id) == gained
    expect biography.salvage(turn.after, id) == gained
  }
}

test "what's made or patched is what was previewed, and in steady years it lasts as was forecast" {
  turns = game_of_each_sort(each(0..20))
  end = turns[turns.size - 1].after
  for turn in turns {
    (id, chalked) = match turn.move {
      :make(_, squares) => (turn.before.objects.size, squares)
      :patch(object, squares) => (object, squares)
      :take_apart(_) | :close_shop | :promise(_) | :hand_on(_, _) => continue
    }

    (need, year) = (turn.after.tenure_of(id).need, turn.before.year)
    visit = workshop.visits(turn.before).first_where(caller => caller.need == need)
      else panic("no caller")
    expect job.preview(turn.before, visit, chalked) == turn.after.parts(id)

    forecast = forecasts.for_job(turn.before, visit, chalked) else panic("no forecast")
    due = min(forecast.first_hole, need.until)
    if List
          .filled_by(due - year, after => circumstance(need.household, year + after))
          .all(times => times is :steady | :poor)
        and circumstance(need.household, due) != :away {
      events = end.tenures[turn.after.objects[id].tenure].events
      expect events.first_where(event => event.year > year)?.year == due
    }
  }
}

// Takes apart everyone else's things, and then tries the job.
fn can_be_served(take ledger: Ledger, visit: Visit) -> Bool {
  for other in workshop.visits(ledger) {
    if other != visit and other.stage is :worn(id) | :finished(id) {
      workshop.play(edit ledger, :take_apart(id))
    }
  }

  squares = chalk.stock(ledger).first_items(visit.squares_wanted(ledger)).list()
  workshop.play(edit ledger, job.move_for(visit, squares) else return false) catch _ {
    return false
  }

  true
}

// Tries every way to serve a need, after taking apart every choice of the objects from `first` on.
pub fn can_be_sent_home(ledger: Ledger, need: Need, first: Size = 0) -> Bool {
  stock = chalk.stock(ledger)
  bench = List
    .filled_by(ledger.objects.size, id => id)
    .filter(id => ledger.tenure_of(id).status.is_on_bench())
  var moves: List<Move> = [:make(need, stock.first_items(need.kind.size).list())]
  for id in bench {
    moves.push(:hand_on(id, need))
    if ledger.tenure_of(id).need == need {
      moves.push(:patch(id, stock.first_items(ledger.holes(id)).list()))
    }
  }

  moves.any(move => ledger_after(ledger, move) is not none)
    or bench.any(
      id => id >= first
        and ledger_after(ledger, :take_apart(id)) is some(next)
        and can_be_sent_home(next, need, first: id + 1)
    )
}

fn ledger_after(take ledger: Ledger, move: Move) -> Ledger? {
  workshop.play(edit ledger, move) catch _ { return none }
  ledger
}

fn expect_servable(ledger: Ledger) {
  callers = workshop.visits(ledger)
  expect serving.servable_with_metal(ledger)
    == callers.filter(visit => can_be_served(ledger, visit))
  expect serving.servable(ledger) == callers.filter(visit => can_be_sent_home(ledger, visit.need))
}

test "the callers who are said to be servable are just those for whom the job can be done" {
  set_time_limit(120s)
  for turn in game_of_each_sort(each(0..20)) { expect_servable(turn.before) }
}

test "that's so when the metal has run out too, whatever is done next" {
  moves = each(games.short_of_a_stove(), games.short_of_hinges())
  var ledger = played(moves[..moves.size - each(0..3)]), rng = random.new(each(0..10))
  while ledger.year == 2009 {
    expect_servable(ledger)
    move = thrifty_move(ledger, edit rng) else careless_move(ledger, true, edit rng)
    workshop.play(edit ledger, move)
  }
}

fn are_together(ledger: Ledger, a: SquareId, b: SquareId) -> Bool {
  match (ledger.squares[a].place, ledger.squares[b].place) {
    (:inside(one, _), :inside(other, _)) => one == other
    (one, other) => one == other
  }
}

// Each join that's left makes one piece of two.
fn pieces_in(ledger: Ledger, object: Size, joins: [(SquareId, SquareId)]) -> Int {
  var labels = copy drum.all_squares
  for (a, b) in joins {
    (kept, merged) = (labels[a], labels[b])
    labels = labels.map(label => if label == merged { kept } else { label })
  }

  Set.of(ledger.parts(object).map(part => labels[part.id])).size
}

test "neighbors are one piece until a move parts them, and each extra piece is a seam" {
  set_time_limit(120s)
  neighbors = drum.all_squares.flat_map(
    a => drum.all_squares.filter(b => a < b and drum.are_neighbors(a, b)).map(b => (a, b))
  )
  var joins = copy neighbors
  for turn in careless_game(each(0..10), may_hand_on: each(false, true)) {
    ledger = turn.after
    joins.retain(((a, b)) => are_together(ledger, a, b))
    expect neighbors.filter(((a, b)) => wear.are_joined(ledger.squares, a, b)) == joins
    for id in 0..ledger.objects.size {
      if ledger.tenure_of(id).status != :gone {
        expect ledger.seams(id) == pieces_in(ledger, id, joins) - 1
      }
    }
  }
}
