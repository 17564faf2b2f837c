import ../helpers { can, hinges, played, run_of, stove, tray, trunk }
import ./careless { game_of_each_sort }
import ./workshop { Move }

fn reckoning(moves: [Move], need: Need) -> (Int, List<Int>, Ending?) {
  ledger = played(moves)
  (ledger.year, so_far(ledger, need), ending(ledger, need))
}

test "a year without the thing is lost once it has passed, and the year that it's made in isn't" {
  late: List<Move> = [:promise(tray), :close_shop, :make(tray, run_of(12, 12)), :close_shop]
  expect reckoning(late[..1], tray) == (1994, [], none)
  expect reckoning(late[..2], tray) == (1997, [1994, 1995, 1996], none)
  expect reckoning(late, tray) == (2000, [1994, 1995, 1996], :got_by)
}

test "a year that begins with a hole is lost at once, though it's mended" {
  moves: List<Move> = [
    :promise(trunk),
    :make(stove, run_of(12, 10) + run_of(24, 10)),
    :close_shop,
    :close_shop,
    :patch(0, [72, 73, 75, 76]),
    :close_shop,
  ]
  expect reckoning(moves[..4], stove) == (1998, [1998], none)
  expect reckoning(moves, stove) == (2000, [1998], :seen_through)
  expect reckoning(moves, trunk) == (2000, [1994, 1995, 1996, 1997, 1998], :went_without)
}

fn hinges_until_2002(first: Int) -> List<Move> {
  [Move.make(hinges, run_of(first, 4))].list() + List.filled(3, :close_shop)
}

test "exactly a third is too many, and remaking doesn't reset the count" {
  mend: List<Move> = each([:patch(0, [72, 73])], [:take_apart(0), :make(hinges, run_of(72, 4))])
  expect reckoning(hinges_until_2002(0) + mend + [:close_shop], hinges)
    == (2003, [2000, 2001, 2002], :got_by)
  expect reckoning(hinges_until_2002(12) + mend + [:close_shop], hinges)
    == (2003, [2002], :seen_through)
}

test "a year with a hole and then no thing is lost only once" {
  moves: List<Move> = [
    :make(can, run_of(0, 12) + run_of(64, 3)),
    :close_shop,
    :close_shop,
    :take_apart(0),
    :promise(can),
    :close_shop,
  ]
  expect reckoning(moves, can) == (2003, [2000, 2001, 2002], :went_without)
}

// The hinges wear through during 1997, and Semhar leaves with them as 1998 begins.
test "a hole counts while its owner is abroad, but only in the order's own years" {
  need = Need { household: :semhar, kind: :hinges, from: 1995, until: 2000 }
  var ledger = Ledger()
  ledger.pass_year()
  ledger.make(need, run_of(64, 4))
  while ledger.year < 2018 { ledger.pass_year() }
  expect so_far(ledger, need) == [1998, 1999] and ending(ledger, need) == :got_by
}

fn standing_object(ledger: Ledger, need: Need) -> Size? {
  ledger.tenures.first_where(tenure => tenure.need == need and tenure.status != :gone)?.object
}

// The model reads no events. It looks at the squares as each year begins, and at who has a thing as
// each one ends.
test "in careless games, the lost years and the endings are those that an onlooker would count" {
  set_time_limit(120s)
  turns = game_of_each_sort(each(0..12))
  needs = workshop.placed_orders(turns[turns.size - 1].after)
  var lost = Set<(Need, Int)>(), had_it = Set<Need>()
  for turn in turns {
    var ledger = copy turn.before
    while ledger.year < turn.after.year {
      for id in 0..ledger.objects.size {
        if ledger.tenure_of(id).status.is_on_bench() { ledger.take_apart(id) }
      }

      for need in needs {
        if standing_object(ledger, need) is none { lost.add((need, ledger.year)) }
      }

      ledger.pass_year()
      for need in needs {
        id = standing_object(ledger, need) else continue
        if ledger.holes(id) > 0 { lost.add((need, ledger.year)) }
        if ledger.year == need.until { had_it.add(need) }
      }
    }

    for need in workshop.placed_orders(turn.after) {
      counted = List
        .filled_by(31, after => 1994 + after)
        .filter(year => need.from <= year < need.until and lost.has((need, year)))
      expect so_far(turn.after, need) == counted
      if turn.after.year < need.until { expect ending(turn.after, need) is none }
      if turn.after.year < 2024 { continue }
      is_a_third = F64(counted.size) >= F64(need.until - need.from) / 3.0
      expect ending(turn.after, need)
        == if not had_it.has(need) {
          :went_without
        } else if is_a_third {
          :got_by
        } else {
          :seen_through
        }
    }
  }
}
