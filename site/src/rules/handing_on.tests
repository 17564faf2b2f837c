// Things that change hands, without the page.
import ../helpers {
  iddir_stove, lamp, lamp_given_back, loom_lamp, played, run_of, stove, stove_given_back,
  study_lamp,
}
import ./careless { careless_game }
import ./forecasts
import ./households { Need, circumstance }
import ./ledger { Refusal, Tally }
import ./lost_years
import ./order_book
import ./workshop { NeedEnd, Move, NotAtTheStall, Visit }

test "a lamp changes hands just as it is, and both errands are done" {
  before = played(lamp_given_back(74))
  ledger = played(lamp_given_back(74) + [:hand_on(2, loom_lamp)])
  expect ledger.squares == before.squares and ledger.objects.size == 3
  expect ledger.tally() == Tally { stock: 79, in_objects: 17, waste: 0 }
  expect ledger.squares[74].thickness == 930 and ledger.squares[74].lives() == [2]
  expect workshop.visits(ledger).filter(visit => visit.need.kind == :lamp)
    == [Visit { need: lamp, stage: :handed_on(2) }, Visit { need: loom_lamp, stage: :sent_home(2) }]
  expect workshop.end_of_need(ledger, lamp) == NeedEnd { possession: :had_it, year: 1997 }
  expect workshop.placed_orders(ledger) == workshop.placed_orders(before)
}

test "it's handed on a second time, and each household has its own ending" {
  var ledger = played(lamp_given_back(74) + [:hand_on(2, loom_lamp), :close_shop, :close_shop])
  expect ledger.year == 2003 and lost_years.so_far(ledger, loom_lamp).is_empty()
  for move in [Move.hand_on(2, study_lamp), :close_shop] { workshop.play(edit ledger, move) }
  expect (ledger.year, ledger.holes(2)) == (2004, 1)
  expect workshop.visits(ledger) == [Visit { need: study_lamp, stage: :worn(2) }]
  for move in [Move.patch(2, [84]), :close_shop] { workshop.play(edit ledger, move) }
  expect [lamp, loom_lamp, study_lamp].map(need => lost_years.ending(ledger, need))
    == [:seen_through, :seen_through, :got_by]
}

test "only a sound thing that's given back is handed on, and only to someone asking for its kind" {
  var ledger = played(lamp_given_back(74))
  expect workshop.play(edit ledger, :hand_on(0, loom_lamp)) fails Refusal.wrong_kind
  expect workshop.play(edit ledger, :hand_on(3, loom_lamp)) fails NotAtTheStall {}
  expect workshop.play(edit ledger, :hand_on(2, each(lamp, study_lamp))) fails NotAtTheStall {}
  expect ledger == played(lamp_given_back(74))

  workshop.play(edit ledger, :take_apart(2))
  expect workshop.play(edit ledger, :hand_on(2, loom_lamp)) fails Refusal.not_given_back

  var holed = played(lamp_given_back(64))
  expect workshop.play(edit holed, :hand_on(2, loom_lamp)) fails Refusal.has_hole
}

test "a thing that its owner still needs isn't handed on, whether it's at home or on the bench" {
  var ledger = played(stove_given_back()[..each(2, 3, 4, 5)])
  expect workshop.play(edit ledger, :hand_on(0, iddir_stove)) fails Refusal.not_given_back
}

test "once it has gone home it can't be taken apart, or its new owner served again" {
  moves = lamp_given_back(74) + [:hand_on(2, loom_lamp)]
  again: Move = each(:take_apart(2), :hand_on(2, loom_lamp), :make(loom_lamp, run_of(84, 4)))
  expect workshop.replay(moves + [again]).1 == moves.size
}

test "it keeps a promise, and the hole that its last owner had isn't counted against it" {
  var ledger = played(stove_given_back() + [:hand_on(0, iddir_stove)])
  expect order_book.promises(ledger, :kept).size == 1 and not order_book.has(ledger, iddir_stove)
  expect order_book.due_back(ledger, Need { ..stove, until: 2003 }) == 0
  expect order_book.due_back(ledger, Need { ..stove, until: 2004 }) == 20
  workshop.play(edit ledger, :close_shop)
  expect lost_years.so_far(ledger, iddir_stove) == [1994, 1995, 1996, 1997, 1998, 1999]
  expect lost_years.so_far(ledger, stove) == [1998]
}

// Tsehay's own stove is the newer object. It has eight seams, and wears through in 2000.
test "a thing that's older than the one it replaces is still the one that its new owner has" {
  var ledger = played(
    stove_given_back()[..5]
      + [:make(iddir_stove, run_of(36, 12) + [0, 2, 4, 6, 8, 10, 64, 66]), :close_shop]
  )
  expect ledger.year == 2000
  expect workshop.play(edit ledger, :hand_on(0, iddir_stove)) fails NotAtTheStall {}
  for move in [Move.take_apart(1), :promise(iddir_stove), :hand_on(0, iddir_stove)] {
    workshop.play(edit ledger, move)
  }

  expect workshop.visits(ledger).has(Visit { need: iddir_stove, stage: :sent_home(0) })
  expect order_book.promises(ledger, :kept).size == 2
  workshop.play(edit ledger, :close_shop)
  expect workshop.end_of_need(ledger, iddir_stove) == NeedEnd { possession: :had_it, year: 2003 }
}

// It's rare for a busy household to be offered anything, which the last three of these are.
const seeds: List<Int> = List.filled_by(17, seed => Int(seed)) + [28, 41, 117]

test "careless games hand things on, to busy households and to those in the order book, and patch them later" {
  set_time_limit(120s)
  turns = seeds.flat_map(seed => careless_game(seed, may_promise: true, may_hand_on: true))
  expect turns.count(turn => turn.move is :hand_on(_, _)) >= 20
  expect turns.any(turn => turn.move is :hand_on(_, need) and order_book.has(turn.before, need))
  expect turns.any(
    turn => turn.move is :hand_on(_, need)
      and circumstance(need.household, turn.before.year) == :busy
  )
  expect turns.any(
    turn => turn.move is :patch(id, _) and turn.before.tenure_of(id).events[0].what == :received
  )
}

test "in careless games, a thing that's handed on gets its first hole when the offer said" {
  turns = careless_game(seeds[each(0..seeds.size)], may_promise: true, may_hand_on: true)
  for turn in turns {
    :hand_on(id, need) = turn.move else continue
    expect turn.after.parts(id) == turn.before.parts(id)
    expect turn.after.seams(id) == turn.before.seams(id)
    forecast = forecasts.if_handed_on(turn.before, id, need) else panic("no forecast")
    var ledger = copy turn.after, is_steady = true
    while ledger.holes(id) == 0 and ledger.tenure_of(id).status == :in_use {
      if circumstance(need.household, ledger.year) == :busy { is_steady = false }
      ledger.pass_year()
    }

    if ledger.holes(id) > 0 { expect ledger.year <= forecast.first_hole }
    if is_steady or forecast.hole_if_busy is not none {
      expect if ledger.holes(id) > 0 {
        ledger.year >= forecast.earliest_hole()
      } else {
        ledger.year < forecast.first_hole
      }
    }
  }
}
