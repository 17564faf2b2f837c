// The game: who is at the stall, and what the player can do about it.
import ../story/orders { Order, Possession }
import ./drum { SquareId }
import ./households { Need, circumstance }
import ./ledger { Happening, Ledger, Promise, Refusal, all_follow, are_free }
import ./order_book
import ./square { ObjectId, Year, last_year }
import ./wear

part proofs/promises
part proofs/workshop

pub type Move =
  | make(need: Need, squares: List<SquareId>)
  | patch(object: ObjectId, squares: List<SquareId>)
  | take_apart(object: ObjectId)
  | close_shop
  | promise(need: Need)
  | hand_on(object: ObjectId, need: Need)

pub type NotAtTheStall {}

// How far a visit has got. A customer whose worn object is taken apart is `asking` again.
pub type Stage =
  | asking
  | worn(ObjectId)
  | finished(ObjectId)
  | sent_home(ObjectId)
  | taken_apart(ObjectId)
  | handed_on(ObjectId)

pub data Visit { need: Need, stage: Stage }

pub fn Visit.is_waiting(self) -> Bool { @stage is :asking | :worn(_) | :finished(_) }

// Whether they're asking for a thing that's in the order book.
pub fn Visit.is_promised(self, ledger: Ledger) -> Bool {
  @stage == :asking and order_book.has(ledger, @need)
}

pub fn Visit.object(self) -> ObjectId? {
  match @stage {
    :asking => none
    :worn(id) | :finished(id) | :sent_home(id) | :taken_apart(id) | :handed_on(id) => id
  }
}

// Whether the object that a visit is about, if there is one, is for that very need, or was until
// it was handed on.
pub spec fn Visit.is_about_own_object(self, ledger: Ledger) -> Bool {
  if @object() is some(id) {
    id < ledger.objects.size
      and if @stage is :handed_on(_) {
        any tenure in ledger.tenures { tenure.object == id and tenure.need == @need }
      } else {
        ledger.tenure_of(id).need == @need
      }
  }
}

// The number of squares that it would take to send this customer home happy.
pub fn Visit.squares_wanted(self, ledger: Ledger) -> Size {
  match @stage {
    :asking => @need.kind.size
    :worn(object) => ledger.holes(object)
    :finished(_) | :sent_home(_) | :taken_apart(_) | :handed_on(_) => 0
  }
}

pub data NeedEnd { possession: Possession, year: Year }

// Whether the same need has had no other thing since.
spec fn is_latest(ledger: Ledger, id: Int) -> Bool {
  every later in id + 1..ledger.tenures.size {
    ledger.tenures[later].need != ledger.tenures[id].need
  }
}

// When a need ended, if it has, and whether they had the thing. The player is told the `Ending`
// that lost_years.stet makes of this.
pub fn end_of_need(ledger: Ledger, need: Need) -> NeedEnd? {
  claim (result is none)
    == (ledger.year < need.until or any id, tenure in ledger.tenures {
      tenure.need == need and is_latest(ledger, id) and tenure.status == :in_use
    })

  claim (result?.possession == :had_it) == any id, tenure in ledger.tenures {
    tenure.need == need and is_latest(ledger, id) and tenure.had_it_to_the_end()
  }

  // The news is dated by this year.
  claim if result is some(ended) {
    match ended.possession {
      :went_without => ended.year == need.until
      :had_it => any tenure in ledger.tenures {
        tenure.need == need and any event in tenure.events {
          event.what is :finished | :kept and event.year == ended.year
        }
      }
    }
  }

  if ledger.latest_tenure(need) is some(id) {
    tenure = ledger.tenures[id]
    if tenure.status == :in_use { return none }
    if tenure.events.first_where(event => event.what is :finished | :kept) is some(event) {
      return NeedEnd { possession: :had_it, year: event.year }
    }
  }

  if ledger.year < need.until {
    none
  } else {
    NeedEnd { possession: :went_without, year: need.until }
  }
}

// An order is placed once its year has come, unless it's on the other side of a fork.
spec fn is_due(ledger: Ledger, list: [Order], at: Int) -> Bool {
  list[at].need.from <= ledger.year
    and (list[at].after is none or any earlier in 0..at {
      orders.is_previous(list, earlier, at)
        and end_of_need(ledger, list[earlier].need)?.possession == list[at].after
    })
}

spec fn is_placed(ledger: Ledger, list: [Order], need: Need) -> Bool {
  any at, order in list { order.need == need and is_due(ledger, list, at) }
}

// The orders that have been placed so far, whether or not they were filled.
pub fn placed_orders(ledger: Ledger) -> List<Need> {
  claim every need: Need { result.has(need) == is_placed(ledger, orders.all, need) }

  // The build checks the stories for this.
  proof orders.forks_are_firm()
  placed_among(ledger, orders.all)
}

fn placed_among(ledger: Ledger, list: [Order]) -> List<Need> {
  proved require orders.has_firm_forks(list)
  claim every need: Need { result.has(need) == is_placed(ledger, list, need) }

  var placed = List<Need>()
  for at, order in list {
    invariant every need in placed { is_placed(ledger, list, need) }
    invariant every done in 0..at {
      if is_due(ledger, list, done) { placed.has(list[done].need) }
    }

    invariant every later in at..list.size {
      every done in 0..at {
        if orders.is_previous(list, done, later) and is_due(ledger, list, done) {
          placed.last_where(need => orders.comes_before(need, list[later].need)) == list[done].need
        }
      }
    }

    if order.need.from > ledger.year { continue }
    previous = placed.last_where(need => orders.comes_before(need, order.need))
    if order.after is none
        or (previous is some(need) and end_of_need(ledger, need)?.possession == order.after) {
      placed.push(order.need)
    }
  }

  placed
}

// What's true of the ledger between any two moves. Each tenure is for an order that's still
// placed, no order has two that are standing, and whatever is on the bench came back this year.
spec fn is_in_order(ledger: Ledger) -> Bool {
  every id, tenure in ledger.tenures {
    is_placed(ledger, orders.all, tenure.need)
      and (tenure.status == :gone or is_latest(ledger, id))
      and if tenure.status.is_on_bench() { tenure.latest().year == ledger.year }
  }
}

// What's true of the order book between any two moves. It has three orders at most, and each
// promise was given for an order that's still placed, and that had nothing standing.
spec fn are_promises_in_order(ledger: Ledger) -> Bool {
  opaque

  order_book.promises(ledger, :waiting).size <= 3 and every promise in ledger.promises {
    is_placed(ledger, orders.all, promise.need)
      and promise.tenures_before <= ledger.tenures.size
      and every id, tenure in ledger.tenures {
        if id < promise.tenures_before and tenure.need == promise.need { tenure.status == :gone }
      }
  }
}

// Whoever is waiting on a promise, and is in the country, is asking at the stall.
spec fn are_promised_present(ledger: Ledger, callers: [Visit]) -> Bool {
  every promise in ledger.promises {
    if order_book.standing(ledger, promise) == :waiting
        and circumstance(promise.need.household, ledger.year) != :away {
      callers.has(Visit { need: promise.need, stage: :asking })
    }
  }
}

// Everything on the bench has a caller, who says why it's there.
spec fn is_bench_attended(ledger: Ledger, callers: [Visit]) -> Bool {
  every id, object in ledger.objects {
    tenure = ledger.tenures[object.tenure]
    (tenure.status == :worn) == callers.has(Visit { need: tenure.need, stage: :worn(id) })
      and (tenure.status == :finished)
        == callers.has(Visit { need: tenure.need, stage: :finished(id) })
  }
}

// Someone in the order book asks in every year that they're in the country, whether they've never
// had the thing or their last one was taken apart.
fn calls_on_a_promise(ledger: Ledger, need: Need) -> Bool {
  order_book.has(ledger, need)
    and circumstance(need.household, ledger.year) != :away
    and not (ledger.latest_tenure(need) is some(at) and ledger.tenures[at].status != :gone)
}

// Anyone else only calls in the year of their order, or in one when something happens to their
// thing.
fn stage_of(ledger: Ledger, need: Need) -> Stage? {
  // Without this, the proof that everything on the bench has a caller takes over a minute.
  claim every id, object in ledger.objects {
    tenure = ledger.tenures[object.tenure]
    if is_in_order(ledger) and tenure.need == need {
      (result == :worn(id)) == (tenure.status == :worn)
        and (result == :finished(id)) == (tenure.status == :finished)
    }
  }

  if calls_on_a_promise(ledger, need) { return :asking }
  at = ledger.latest_tenure(need) else return if need.from == ledger.year { :asking } else { none }
  tenure = ledger.tenures[at]
  id = tenure.object
  latest = try tenure.events.last()
  if latest.year != ledger.year { return none }
  match latest.what {
    :made | :received | :patched => :sent_home(id)
    :handed_on => :handed_on(id)
    :wore_through => :worn(id)
    :finished => :finished(id)
    :taken_apart => if ledger.year < need.until { :asking } else { :taken_apart(id) }
    :made_do | :kept => none
  }
}

// This year's callers. Those who are giving metal back come first, since the others may need it.
pub fn visits(ledger: Ledger) -> List<Visit> {
  claim every visit in result { visit.is_about_own_object(ledger) }
  claim if is_in_order(ledger) { is_bench_attended(ledger, result) }
  claim if are_promises_in_order(ledger) { are_promised_present(ledger, result) }

  // Nobody calls without a reason, so a quiet year has no callers but those in the order book.
  claim every visit in result {
    visit.need.from == ledger.year
      or (visit.is_promised(ledger) and circumstance(visit.need.household, ledger.year) != :away)
      or any tenure in ledger.tenures {
        tenure.need == visit.need
          and tenure.latest().year == ledger.year
          and tenure.latest().what is not :made_do | :kept
      }
  }

  // A household asks when its order is new, and again if its thing is taken apart too soon.
  claim every need: Need {
    if is_placed(ledger, orders.all, need)
        and need.from == ledger.year
        and ledger.latest_tenure(need) is none {
      result.has(Visit { need, stage: :asking })
    }
  }

  claim every id, tenure in ledger.tenures {
    if is_in_order(ledger)
        and is_latest(ledger, id)
        and tenure.status == :gone
        and tenure.latest().year == ledger.year
        and ledger.year < tenure.need.until {
      result.has(Visit { need: tenure.need, stage: :asking })
    }
  }

  // Nobody asks for what they haven't ordered, already have or no longer need.
  claim every visit in result {
    is_placed(ledger, orders.all, visit.need)
      and if visit.stage == :asking {
        ledger.year < visit.need.until and every id, tenure in ledger.tenures {
          if tenure.need == visit.need and is_latest(ledger, id) { tenure.status == :gone }
        }
      }
  }

  placed_orders(ledger)
    .filter_map(need => Visit { need, stage: try stage_of(ledger, need) })
    .sorted_by(visit => (visit.need.until > ledger.year, visit.need.from == ledger.year))
}

// Whoever is in the order book calls when time stops, but doesn't stop it.
fn stops_time(ledger: Ledger) -> Bool { visits(ledger).any(visit => not visit.is_promised(ledger)) }

pub spec fn is_allowed(ledger: Ledger, move: Move) -> Bool {
  match move {
    :make(need, squares) => visits(ledger).has(Visit { need, stage: :asking })
      and squares.size == need.kind.size
      and are_free(ledger.squares, squares)
    :patch(object, squares) => object < ledger.objects.size
      and ledger.tenure_of(object).status == :worn
      and squares.size == ledger.holes(object)
      and are_free(ledger.squares, squares)
    :take_apart(object) =>
      object < ledger.objects.size and ledger.tenure_of(object).status is :worn | :finished
    :close_shop => ledger.year < 2024
    :promise(need) => visits(ledger).has(Visit { need, stage: :asking })
      and not order_book.has(ledger, need)
      and need.until > ledger.year + 1
      and order_book.promises(ledger, :waiting).size < 3
    :hand_on(object, need) => visits(ledger).has(Visit { need, stage: :asking })
      and object < ledger.objects.size
      and ledger.tenure_of(object).status == :finished
      and ledger.tenure_of(object).need.kind == need.kind
      and ledger.holes(object) == 0
  }
}

// Whether just the `chosen` squares have gone into an object, with the thickest in the lowest
// slots.
spec fn went_into(ledger: Ledger, earlier: Ledger, object: Int, chosen: [SquareId]) -> Bool {
  (every id, square in ledger.squares {
    chosen.has(id) == (square.is_in(object) and not earlier.squares[id].is_in(object))
  })
    and every a in chosen {
      every b in chosen {
        (one, other) = (ledger.squares[a], ledger.squares[b])
        if one.thickness > other.thickness { one.place.slot() < other.place.slot() }
      }
    }
}

// Whether time has passed since `earlier`, and stopped because somebody called or the game is over.
spec fn has_moved_on(ledger: Ledger, earlier: Ledger) -> Bool {
  ledger.year > earlier.year
    and ledger.objects == earlier.objects
    and ledger.tenures.size == earlier.tenures.size
    and every id, before in earlier.tenures {
      tenure = ledger.tenures[id]
      tenure.object == before.object and tenure.need == before.need and match before.status {
        :worn | :finished => tenure.status == :gone
        :kept | :gone => tenure == before
        :in_use => if tenure.status == :kept {
          tenure.need.is_keepsake and tenure.need.until <= ledger.year
        } else {
          tenure.status == wear.owners_choice(
            tenure.need,
            ledger.year,
            ledger.holes(before.object) > 0,
            circumstance(tenure.need.household, ledger.year),
          )
        }
      }
    }
}

// A promise that was waiting is kept by making its thing or handing one on, or broken when the need
// ends. Either is final.
spec fn have_promises_followed(ledger: Ledger, earlier: Ledger, move: Move) -> Bool {
  opaque

  every promise in earlier.promises {
    before = order_book.standing(earlier, promise)
    order_book.standing(ledger, promise)
      == if before != :waiting {
        before
      } else if move is :make(need, _) | :hand_on(_, need) and need == promise.need {
        :kept
      } else if ledger.year >= promise.need.until {
        :broken
      } else {
        :waiting
      }
  }
}

pub fn play(edit ledger: Ledger, move: Move) {
  claim succeeds == is_allowed(old ledger, move)
  claim if is_in_order(old ledger) { is_in_order(ledger) }
  claim if fails { identical(ledger, old ledger) }
  claim all_follow(ledger.squares, old ledger.squares)
  claim if succeeds and move is :make(need, squares) {
    made = old ledger.objects.size
    ledger.keeps_all_but(made, old ledger)
      and ledger.tenure_of(made).need == need
      and went_into(ledger, old ledger, made, squares)
  }

  claim if succeeds and move is :patch(object, squares) {
    ledger.keeps_all_but(object, old ledger)
      and ledger.tenure_of(object).status == :in_use
      and went_into(ledger, old ledger, object, squares)
  }

  claim if succeeds and move is :take_apart(object) {
    ledger.keeps_all_but(object, old ledger) and ledger.tenure_of(object).status == :gone
  }

  claim if succeeds and move is :hand_on(object, need) {
    ledger.year == old ledger.year
      and ledger.squares == old ledger.squares
      and ledger.has_changed_hands(object, need, old ledger)
  }

  // Nobody loses a thing that they still need, or the ending that it earned them. Nobody is sent
  // home with a hole, or left asking, and no metal is gained or lost.
  claim if succeeds and move is :hand_on(object, need) {
    giver = (old ledger).tenure_of(object).need
    giver.until <= ledger.year
      and end_of_need(ledger, giver) == end_of_need(old ledger, giver)
      and ledger.holes(object) == 0
      and not visits(ledger).has(Visit { need, stage: :asking })
      and ledger.tally() == (old ledger).tally()
  }

  // A promise uses no metal, and no other move adds one to the order book or strikes one out.
  claim if succeeds and move is :promise(need) {
    ledger.year == old ledger.year
      and ledger.squares == old ledger.squares
      and ledger.objects == old ledger.objects
      and ledger.tenures == old ledger.tenures
      and ledger.promises
        == old ledger.promises
          + [Promise { need, year: ledger.year, tenures_before: ledger.tenures.size }]
      and order_book.has(ledger, need)
  } else {
    ledger.promises == old ledger.promises
  }

  claim if succeeds and is_in_order(old ledger) and are_promises_in_order(old ledger) {
    have_promises_followed(ledger, old ledger, move)
  }

  claim if is_in_order(old ledger) and are_promises_in_order(old ledger) {
    are_promises_in_order(ledger)
  }

  claim if succeeds and move == :close_shop {
    (ledger.year == 2024 or any visit in visits(ledger) { not visit.is_promised(ledger) })
      and if is_in_order(old ledger) { has_moved_on(ledger, old ledger) }
  }

  // No year is skipped in which somebody calls who isn't in the order book, and none passes with
  // anything on the bench.
  claim before Ledger.pass_year(passing) {
    (passing.year == old ledger.year
        or every visit in visits(passing) { visit.is_promised(passing) })
      and if is_in_order(old ledger) { is_bench_clear(passing) }
  }

  match move {
    :make(need, squares) => {
      if not visits(ledger).has(Visit { need, stage: :asking }) { fail NotAtTheStall {} }
      ledger.make(need, wear.thickest_first(ledger.squares, squares))
    }
    :patch(object, _) | :take_apart(object) | :hand_on(object, _)
      if object >= ledger.objects.size => fail NotAtTheStall {}
    :patch(object, squares) => ledger.patch(object, wear.thickest_first(ledger.squares, squares))
    :take_apart(object) => ledger.take_apart(object)
    :close_shop => close_shop(edit ledger)
    :promise(need) => {
      if not visits(ledger).has(Visit { need, stage: :asking }) { fail NotAtTheStall {} }
      if order_book.obstacle(ledger, need) is some(obstacle) { fail obstacle }
      ledger.promise(need)
    }
    :hand_on(object, need) => {
      if not visits(ledger).has(Visit { need, stage: :asking }) { fail NotAtTheStall {} }
      ledger.hand_on(object, need)
    }
  }

  prove if is_in_order(old ledger) and move != :close_shop { is_in_order(ledger) } by {
    orders_stand(ledger, old ledger, orders.all)
  }

  prove if is_in_order(old ledger)
      and move is not :close_shop | :promise(_)
      and are_promises_in_order(old ledger) {
    are_promises_in_order(ledger)
  } by {
    promises_stand(ledger, old ledger)
  }

  prove if is_in_order(old ledger) and move is :promise(_) and are_promises_in_order(old ledger) {
    are_promises_in_order(ledger)
  } by {
    if move is :promise(need) { promise_fits(ledger, old ledger, need) }
  }

  prove if is_in_order(old ledger) and are_promises_in_order(old ledger) {
    have_promises_followed(ledger, old ledger, move)
  } by {
    promises_follow(ledger, old ledger, move)
  }
}

// The ledger as it would be after a move, or none if the rules refuse it.
pub fn try_move(ledger: Ledger, move: Move) -> Ledger? {
  var trial = copy ledger
  play(edit trial, move) catch _ { return none }
  trial
}

// Whatever is left on the bench is taken apart, and then the years pass until somebody stops them.
fn close_shop(edit ledger: Ledger) {
  claim succeeds == (old ledger.year < last_year)
  claim if succeeds { ledger.year == last_year or stops_time(ledger) }
  claim if succeeds and is_in_order(old ledger) { has_moved_on(ledger, old ledger) }
  claim if is_in_order(old ledger) { is_in_order(ledger) }
  claim keeps_promises(ledger, old ledger)
  claim if fails { identical(ledger, old ledger) }
  claim all_follow(ledger.squares, old ledger.squares)

  if ledger.year == last_year { fail Refusal.no_years_left }
  clear_bench(edit ledger)
  wait_a_year(edit ledger)
  while ledger.year < last_year and not stops_time(ledger) {
    invariant if is_in_order(old ledger) {
      is_in_order(ledger) and has_moved_on(ledger, old ledger)
    }

    invariant keeps_promises(ledger, old ledger)

    // Whatever is on the bench has a caller who would have stopped time.
    proof quiet_bench_is_clear(ledger)
    wait_a_year(edit ledger)
  }
}

spec fn is_bench_clear(ledger: Ledger) -> Bool {
  every tenure in ledger.tenures { not tenure.status.is_on_bench() }
}

fn clear_bench(edit ledger: Ledger) {
  claim succeeds and is_bench_clear(ledger) and ledger.year == old ledger.year
  claim ledger.objects == old ledger.objects and ledger.tenures.size == old ledger.tenures.size
  claim every id, before in old ledger.tenures {
    tenure = ledger.tenures[id]
    if before.status.is_on_bench() {
      tenure.status == :gone and tenure.object == before.object and tenure.need == before.need
    } else {
      tenure == before
    }
  }

  claim all_follow(ledger.squares, old ledger.squares)
  claim if is_in_order(old ledger) { is_in_order(ledger) }
  claim keeps_promises(ledger, old ledger)

  for id in 0..ledger.objects.size {
    // This is what lets the orders and the promises stand.
    invariant do_ended_needs_stand(ledger, old ledger)

    if ledger.tenure_of(id).status.is_on_bench() { ledger.take_apart(id) }
  }

  proof orders_stand(ledger, old ledger, orders.all)
  proof promises_stand(ledger, old ledger)
}

fn wait_a_year(edit ledger: Ledger) {
  claim if is_in_order(old ledger) and is_bench_clear(old ledger) { is_in_order(ledger) }
  claim keeps_promises(ledger, old ledger)

  ledger.pass_year()
  proof orders_stand(ledger, old ledger, orders.all)
  proof promises_stand(ledger, old ledger)
}

// Plays a game from its start, as far as its first move that the rules refuse. Returns the ledger,
// and the number of moves that were played.
pub fn replay(moves: [Move]) -> (Ledger, Size) {
  // No save can crash or hang this, even one that was written by hand.
  claim never panics
  claim terminates

  claim is_in_order(result.0) and are_promises_in_order(result.0)
  claim are_promised_present(result.0, visits(result.0))
  claim result.1 == moves.size
    or (result.1 < moves.size and not is_allowed(result.0, moves[result.1]))

  var ledger = Ledger()
  for played, move in moves {
    play(edit ledger, move) catch _ { return (ledger, played) }
  }

  (ledger, moves.size)
}
