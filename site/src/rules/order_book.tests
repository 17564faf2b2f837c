import ../helpers {
  can, hinges, iddir_stove, lamp, plane, played, run_of, sign, stove, tray, trunk,
}
import ./careless { careless_game }
import ./workshop { Move, Visit }

fn standings(ledger: Ledger) -> List<Standing> {
  ledger.promises.map(promise => standing(ledger, promise))
}

fn callers(ledger: Ledger) -> Text {
  workshop.visits(ledger).map(visit => visit.need.household.name).join(" ")
}

test "a promise brings its caller back, until it's kept or the need ends" {
  var ledger = played([:promise(tray), :close_shop])
  expect (ledger.year, callers(ledger), standings(ledger))
    == (1997, "almaz hirut gizaw", [:waiting])
  is_made = each(true, false)
  if is_made { workshop.play(edit ledger, :make(tray, run_of(12, 12))) }
  workshop.play(edit ledger, :close_shop)
  expect ledger.year == 2000 and standings(ledger) == [if is_made { :kept } else { :broken }]
  expect workshop.end_of_need(ledger, tray)?.possession
    == if is_made { :had_it } else { :went_without }
}

test "the order book takes three orders, each once, and making one frees its place" {
  var ledger = played([:promise(tray), :promise(hinges), :promise(can)])
  expect ledger.squares == Ledger().squares
  expect workshop.play(edit ledger, :promise(iddir_stove)) fails Obstacle.no_place_left
  workshop.play(edit ledger, :make(hinges, run_of(0, 4)))
  expect workshop.play(edit ledger, :promise(tray)) fails Obstacle.already_promised
  expect workshop.play(edit ledger, :promise(hinges)) fails workshop.NotAtTheStall {}
  workshop.play(edit ledger, :promise(iddir_stove))
  expect promises(ledger, :waiting).map(promise => promise.need) == [tray, can, iddir_stove]
}

test "nobody is promised who has been sent away, or hasn't ordered" {
  expect workshop.replay([:close_shop, :promise(tray)]).1 == 1
  expect workshop.replay([:promise(Need { ..tray, until: 2010 })]).1 == 0
}

test "a need that ends in two years can be promised, but not one that ends in the next" {
  var ledger = played([:make(hinges, run_of(0, 4)), :close_shop, :close_shop, :close_shop])
  workshop.play(edit ledger, :take_apart(0))
  expect ledger.year == 2002
  expect workshop.play(edit ledger, :promise(hinges)) fails Obstacle.ends_next_year
  expect obstacle(ledger, Need { ..hinges, until: 2004 }) is none
}

test "a worn thing is taken apart first, and an order can be promised a second time" {
  var ledger = played([:promise(hinges), :make(hinges, run_of(64, 4)), :close_shop])
  expect workshop.play(edit ledger, :promise(hinges)) fails workshop.NotAtTheStall {}
  for move in [Move.take_apart(0), :promise(hinges), :close_shop] {
    workshop.play(edit ledger, move)
  }

  // These are Bekele's hard times.
  expect (ledger.year, standings(ledger)) == (2000, [:kept, :waiting])
  expect workshop.visits(ledger).has(Visit { need: hinges, stage: :asking })
  workshop.play(edit ledger, :close_shop)
  expect (ledger.year, standings(ledger)) == (2003, [:kept, :broken])
}

test "someone who's abroad stays in the order book, but doesn't call" {
  var ledger = played([:promise(trunk), :make(stove, run_of(12, 10) + run_of(24, 10)), :close_shop])
  expect (ledger.year, callers(ledger)) == (1997, "semhar hirut gizaw")
  workshop.play(edit ledger, :close_shop)
  expect (ledger.year, callers(ledger), standings(ledger)) == (1998, "zemzem", [:waiting])
  expect workshop.play(edit ledger, :make(trunk, run_of(36, 18))) fails workshop.NotAtTheStall {}
}

test "squares are due back from things in use whose needs end sooner, unless they're abroad" {
  var ledger = played([
    :make(plane, run_of(0, 3)),
    :make(lamp, run_of(3, 4)),
    :make(sign, run_of(7, 10)),
    :make(trunk, run_of(17, 18)),
    :make(tray, run_of(48, 12)),
  ])
  expect (due_back(ledger, stove), due_back(ledger, iddir_stove)) == (35, 47)

  // The first three are on the bench in 1997, and Semhar leaves in 1998.
  workshop.play(edit ledger, :close_shop)
  expect due_back(ledger, iddir_stove) == 30
  ledger.pass_year()
  expect due_back(ledger, iddir_stove) == 12
}

// The model is an order book that's written up by hand after each move.
test "in careless games, the order book agrees with a plain list, and its people call" {
  var model = List<(Need, Standing)>()
  turns = careless_game(each(0..20), may_promise: true, may_hand_on: each(false, true))
  for turn in turns {
    ledger = turn.after
    if turn.move is :promise(need) { model.push((need, :waiting)) }
    for edit entry in model {
      if entry.1 != :waiting { continue }
      if turn.move is :make(need, _) | :hand_on(_, need) and need == entry.0 { entry.1 = :kept }
      if ledger.year >= entry.0.until { entry.1 = :broken }
    }

    expect ledger.promises.map(promise => (promise.need, standing(ledger, promise))) == model
    waiting = model.filter(entry => entry.1 == :waiting).map(entry => entry.0)
    expect waiting.size <= 3
    for need in waiting {
      is_abroad = need.household == :semhar and 1998 <= ledger.year <= 2017
      expect workshop.visits(ledger).has(Visit { need, stage: :asking }) == not is_abroad
    }

    if turn.move == :close_shop and ledger.year < 2024 {
      expect workshop.visits(ledger).any(visit => not waiting.has(visit.need))
    }
  }

  end = turns[turns.size - 1].after
  for promise in promises(end, :broken) {
    expect workshop.end_of_need(end, promise.need)?.possession == :went_without
  }

  expect model.any(entry => entry.1 == :kept) and model.all(entry => entry.1 != :waiting)
}
