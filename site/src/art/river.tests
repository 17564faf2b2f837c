import ../rules/careless { careless_moves }
import ../rules/games
import ../rules/households { Need }
import ../rules/workshop

test "a thread runs forward, through each of its objects, to where its square is now" {
  moves = games.whole_game(0)
  (ledger, _) = workshop.replay(moves[..each(0, 8, 40, moves.size)])
  for id, square in ledger.squares {
    thread = runs(ledger, id)
    for at in 1..thread.size {
      expect thread[at - 1].right < thread[at].left < thread[at].right
    }

    out_of_stock = thread[1..].filter(run => run.y >= lanes_top)
    for at, object in square.lives() {
      expect (out_of_stock[at].y - lane_middle(ledger.tenure_of(object).need.household)).abs()
        < 20.0
    }

    end = thread[thread.size - 1]
    expect end.right == present and end.y < height
    expect (end.y < lanes_top) == (square.place == :stock)
    expect (end.y >= waste_top) == (square.place == :waste)
  }
}

test "the years that a square waits between two lives are drawn in stock" {
  var ledger = Ledger()
  ledger.make(Need { household: :dawit, kind: :plane, from: 1994, until: 1997 }, [0, 1, 2])
  while ledger.year < 1997 { ledger.pass_year() }
  ledger.take_apart(0)
  while ledger.year < 2003 { ledger.pass_year() }
  ledger.make(Need { household: :dawit, kind: :lamp, from: 2003, until: 2006 }, [0, 1, 2, 3])
  expect runs(ledger, 1)
    .any(run => run.left < x_of(ledger, 2000.0) < run.right and run.y < lanes_top)
}

fn owner_in(ledger: Ledger, object: Int, year: Int) -> Household {
  ledger.tenures.last_where(
    tenure => tenure.object == object and tenure.events[0].year <= year
  )?.need.household else panic("it hadn't been made")
}

test "in every year, a thread lies in the lane where its square spent that year, and in no other" {
  set_time_limit(120s)
  moves = careless_moves(each(0..10), may_hand_on: each(false, true))
  (ledger, _) = workshop.replay(moves.first_items(each(15, 1000)))
  for id, square in ledger.squares {
    thread = runs(ledger, id)
    for at in 1..thread.size {
      expect thread[at - 1].right < thread[at].left < thread[at].right
    }

    for year in 1994..=Int(ledger.year) {
      (start, end) = (x_of(ledger, F64(year)), x_of(ledger, F64(year + 1)))
      levels = thread.filter(run => run.left < end and start < run.right).map(run => run.y)
      step = square.history.last_where(step => step.year <= year) else panic("no history")
      expect levels.size == 1
      expect match step.place {
        :stock => stock_top <= levels[0] < lanes_top
        :inside(object, _) => (levels[0] - lane_middle(owner_in(ledger, object, year))).abs() < 20.0
        :waste => waste_top <= levels[0] < height
      }
    }
  }
}

test "each square leaves the drum at a height of its own" {
  expect drum.all_squares.map(rank_on_drum).sorted() == List.filled_by(96, rank => Int(rank))
}

test "runs are joined by curves" {
  thread = [Run { left: 0.0, right: 1.0, y: 2.0 }, Run { left: 3.0, right: 4.0, y: 5.0 }]
  expect path(thread) == "M0.0,2.0H1.0C2.0,2.0 2.0,5.0 3.0,5.0H4.0"
}
