// The game: who is at the stall, and what the player can do about it.
import ../story/orders { Order, Possession }
import ./drum { SquareId }
import ./households { Need, circumstance }
import ./ledger { Happening, Ledger, Promise }
import ./order_book
import ./square { ObjectId, Year, last_year }
import ./wear

part proofs/promises
part proofs/workshop

pub type Move =
  | make(need: Need, squares: List<SquareId>)
  | patch(object: ObjectId, squares: List<SquareId>)
  | take_apart(object: ObjectId)
  | close_shop
  | promise(need: Need)
  | hand_on(object: ObjectId, need: Need)

pub type NotAtTheStall {}

// How far a visit has got. A customer whose worn object is taken apart is `asking` again.
pub type Stage =
  | asking
  | worn(ObjectId)
  | finished(ObjectId)
  | sent_home(ObjectId)
  | taken_apart(ObjectId)
  | handed_on(ObjectId)

pub data Visit { need: Need, stage: Stage }

pub fn Visit.is_waiting(self) -> Bool { @stage is :asking | :worn(_) | :finished(_) }

// Whether they're asking for a thing that's in the order book.
pub fn Visit.is_promised(self, book: Ledger) -> Bool {
  @stage == :asking and order_book.has(book, @need)
}

pub fn Visit.object(self) -> ObjectId? {
  match @stage {
    :asking => none
    :worn(id) | :finished(id) | :sent_home(id) | :taken_apart(id) | :handed_on(id) => id
  }
}

// Whether the object that a visit is about, if there is one, is for that very need, or was until
// it was handed on.
pub spec fn Visit.is_about_own_object(self, book: Ledger) -> Bool {
  if @object() is some(id) {
    id < book.objects.size
      and if @stage is :handed_on(_) {
        any tenure in book.tenures { tenure.object == id and tenure.need == @need }
      } else {
        book.tenure_of(id).need == @need
      }
  }
}

// The number of squares that it would take to send this customer home happy.
pub fn Visit.squares_wanted(self, book: Ledger) -> Size {
  match @stage {
    :asking => @need.kind.size
    :worn(object) => book.holes(object)
    :finished(_) | :sent_home(_) | :taken_apart(_) | :handed_on(_) => 0
  }
}

pub data NeedEnd { possession: Possession, year: Year }

// Whether the same need has had no other thing since.
spec fn is_latest(book: Ledger, id: Int) -> Bool {
  every later in id + 1..book.tenures.size { book.tenures[later].need != book.tenures[id].need }
}

// When a need ended, if it has, and whether they had the thing. The player is told the `Ending`
// that lost_years.stet makes of this.
pub fn end_of_need(book: Ledger, need: Need) -> NeedEnd? {
  claim (result is none)
    == (book.year < need.until or any id, tenure in book.tenures {
      tenure.need == need and is_latest(book, id) and tenure.status == :in_use
    })

  claim (result?.possession == :had_it) == any id, tenure in book.tenures {
    tenure.need == need and is_latest(book, id) and tenure.had_it_to_the_end()
  }

  // The news is dated by this year.
  claim if result is some(ended) {
    match ended.possession {
      :went_without => ended.year == need.until
      :had_it => any tenure in book.tenures {
        tenure.need == need and any event in tenure.events {
          event.what is :finished | :kept and event.year == ended.year
        }
      }
    }
  }

  if book.latest_tenure(need) is some(id) {
    tenure = book.tenures[id]
    if tenure.status == :in_use { return none }
    if tenure.events.first_where(event => event.what is :finished | :kept) is some(event) {
      return NeedEnd { possession: :had_it, year: event.year }
    }
  }

  if book.year < need.until {
    none
  } else {
    NeedEnd { possession: :went_without, year: need.until }
  }
}

// An order is placed once its year has come, unless it's on the other side of a fork.
spec fn is_due(book: Ledger, list: [Order], at: Int) -> Bool {
  list[at].need.from <= book.year
    and (list[at].after is none or any earlier in 0..at {
      orders.is_previous(list, earlier, at)
        and end_of_need(book, list[earlier].need)?.possession == list[at].after
    })
}

spec fn is_placed(book: Ledger, list: [Order], need: Need) -> Bool {
  any at, order in list { order.need == need and is_due(book, list, at) }
}

// The orders that have been placed so far, whether or not they were filled.
pub fn placed_orders(book: Ledger) -> List<Need> {
  claim every need: Need { result.has(need) == is_placed(book, orders.all, need) }

  // The build checks the stories for this.
  proof orders.forks_are_firm()
  placed_among(book, orders.all)
}

fn placed_among(book: Ledger, list: [Order]) -> List<Need> {
  proved require orders.has_firm_forks(list)
  claim every need: Need { result.has(need) == is_placed(book, list, need) }

  var placed = List<Need>()
  for at, order in list {
    invariant every need in placed { is_placed(book, list, need) }
    invariant every done in 0..at {
      if is_due(book, list, done) { placed.has(list[done].need) }
    }

    invariant every later in at..list.size {
      every done in 0..at {
        if orders.is_previous(list, done, later) and is_due(book, list, done) {
          placed.last_where(need => orders.comes_before(need, list[later].need)) == list[done].need
        }
      }
    }

    if order.need.from > book.year { continue }
    previous = placed.last_where(need => orders.comes_before(need, order.need))
    if order.after is none
        or (previous is some(need) and end_of_need(book, need)?.possession == order.after) {
      placed.push(order.need)
    }
  }

  placed
}

// What's true of the ledger between any two moves. Each tenure is for an order that's still
// placed, no order has two that are standing, and whatever is on the bench came back this year.
spec fn is_in_order(book: Ledger) -> Bool {
  every id, tenure in book.tenures {
    is_placed(book, orders.all, tenure.need)
      and (tenure.status == :gone or is_latest(book, id))
      and if tenure.status.is_on_bench() { tenure.latest().year == book.year }
  }
}

// What's true of the order book between any two moves. It has three orders at most, and each
// promise was given for an order that's still placed, and that had nothing standing.
spec fn are_promises_in_order(book: Ledger) -> Bool {
  opaque

  order_book.promises(book, :waiting).size <= 3 and every promise in book.promises {
    is_placed(book, orders.all, promise.need)
      and promise.tenures_before <= book.tenures.size
      and every id, tenure in book.tenures {
        if id < promise.tenures_before and tenure.need == promise.need { tenure.status == :gone }
      }
  }
}

// Whoever is waiting on a promise, and is in the country, is asking at the stall.
spec fn are_promised_present(book: Ledger, callers: [Visit]) -> Bool {
  every promise in book.promises {
    if order_book.standing(book, promise) == :waiting
        and circumstance(promise.need.household, book.year) != :away {
      callers.has(Visit { need: promise.need, stage: :asking })
    }
  }
}

// Everything on the bench has a caller, who says why it's there.
spec fn is_bench_attended(book: Ledger, callers: [Visit]) -> Bool {
  every id, object in book.objects {
    tenure = book.tenures[object.tenure]
    (tenure.status == :worn) == callers.has(Visit { need: tenure.need, stage: :worn(id) })
      and (tenure.status == :finished)
        == callers.has(Visit { need: tenure.need, stage: :finished(id) })
  }
}

// Someone in the order book asks in every year that they're in the country, whether they've never
// had the thing or their last one was taken apart.
fn calls_on_a_promise(book: Ledger, need: Need) -> Bool {
  order_book.has(book, need)
    and circumstance(need.household, book.year) != :away
    and not (book.latest_tenure(need) is some(at) and book.tenures[at].status != :gone)
}

// Anyone else only calls in the year of their order, or in one when something happens to their
// thing.
fn stage_of(book: Ledger, need: Need) -> Stage? {
  if calls_on_a_promise(book, need) { return :asking }
  at = book.latest_tenure(need) else return if need.from == book.year { :asking } else { none }
  tenure = book.tenures[at]
  id = tenure.object
  latest = try tenure.events.last()
  if latest.year != book.year { return none }
  match latest.what {
    :made | :received | :patched => :sent_home(id)
    :handed_on => :handed_on(id)
    :wore_through => :worn(id)
    :finished => :finished(id)
    :taken_apart => if book.year < need.until { :asking } else { :taken_apart(id) }
    :made_do | :kept => none
  }
}

// This year's callers. Those who are giving metal back come first, since the others may need it.
pub fn visits(book: Ledger) -> List<Visit> {
  claim every visit in result { visit.is_about_own_object(book) }
  claim if is_in_order(book) { is_bench_attended(book, result) }
  claim if are_promises_in_order(book) { are_promised_present(book, result) }

  // Nobody calls without a reason, so a quiet year has no callers but those in the order book.
  claim every visit in result {
    visit.need.from == book.year
      or (visit.is_promised(book) and circumstance(visit.need.household, book.year) != :away)
      or any tenure in book.tenures {
        tenure.need == visit.need
          and tenure.latest().year == book.year
          and tenure.latest().what is not :made_do | :kept
      }
  }

  // A household asks when its order is new, and again if its thing is taken apart too soon.
  claim every need: Need {
    if is_placed(book, orders.all, need)
        and need.from == book.year
        and book.latest_tenure(need) is none {
      result.has(Visit { need, stage: :asking })
    }
  }

  claim every id, tenure in book.tenures {
    if is_in_order(book)
        and is_latest(book, id)
        and tenure.status == :gone
        and tenure.latest().year == book.year
        and book.year < tenure.need.until {
      result.has(Visit { need: tenure.need, stage: :asking })
    }
  }

  // Nobody asks for what they haven't ordered, already have or no longer need.
  claim every visit in result {
    is_placed(book, orders.all, visit.need)
      and if visit.stage == :asking {
        book.year < visit.need.until and every id, tenure in book.tenures {
          if tenure.need == visit.need and is_latest(book, id) { tenure.status == :gone }
        }
      }
  }

  placed_orders(book)
    .filter_map(need => Visit { need, stage: try stage_of(book, need) })
    .sorted_by(visit => (visit.need.until > book.year, visit.need.from == book.year))
}

// Whoever is in the order book calls when time stops, but doesn't stop it.
fn stops_time(book: Ledger) -> Bool { visits(book).any(visit => not visit.is_promised(book)) }

pub spec fn is_allowed(book: Ledger, move: Move) -> Bool {
  match move {
    :make(need, squares) => visits(book).has(Visit { need, stage: :asking })
      and squares.size == need.kind.size
      and ledger.are_free(book.squares, squares)
    :patch(object, squares) => object < book.objects.size
      and book.tenure_of(object).status == :worn
      and squares.size == book.holes(object)
      and ledger.are_free(book.squares, squares)
    :take_apart(object) =>
      object < book.objects.size and book.tenure_of(object).status is :worn | :finished
    :close_shop => book.year < 2024
    :promise(need) => visits(book).has(Visit { need, stage: :asking })
      and not order_book.has(book, need)
      and need.until > book.year + 1
      and order_book.promises(book, :waiting).size < 3
    :hand_on(object, need) => visits(book).has(Visit { need, stage: :asking })
      and object < book.objects.size
      and book.tenure_of(object).status == :finished
      and book.tenure_of(object).need.kind == need.kind
      and book.holes(object) == 0
  }
}

// Whether just the `chosen` squares have gone into an object, with the thickest in the lowest
// slots.
spec fn went_into(book: Ledger, earlier: Ledger, object: Int, chosen: [SquareId]) -> Bool {
  (every id, square in book.squares {
    chosen.has(id) == (square.is_in(object) and not earlier.squares[id].is_in(object))
  })
    and every a in chosen {
      every b in chosen {
        (one, other) = (book.squares[a], book.squares[b])
        if one.thickness > other.thickness { one.place.slot() < other.place.slot() }
      }
    }
}

// Whether time has passed since `earlier`, and stopped because somebody called or the game is over.
spec fn has_moved_on(book: Ledger, earlier: Ledger) -> Bool {
  book.year > earlier.year
    and book.objects == earlier.objects
    and book.tenures.size == earlier.tenures.size
    and every id, before in earlier.tenures {
      tenure = book.tenures[id]
      tenure.object == before.object and tenure.need == before.need and match before.status {
        :worn | :finished => tenure.status == :gone
        :kept | :gone => tenure == before
        :in_use => if tenure.status == :kept {
          tenure.need.is_keepsake and tenure.need.until <= book.year
        } else {
          tenure.status == wear.owners_choice(
            tenure.need,
            book.year,
            book.holes(before.object) > 0,
            circumstance(tenure.need.household, book.year),
          )
        }
      }
    }
}

// A promise that was waiting is kept by making its thing or handing one on, or broken when the need
// ends. Either is final.
spec fn have_promises_followed(book: Ledger, earlier: Ledger, move: Move) -> Bool {
  opaque

  every promise in earlier.promises {
    before = order_book.standing(earlier, promise)
    order_book.standing(book, promise)
      == if before != :waiting {
        before
      } else if move is :make(need, _) | :hand_on(_, need) and need == promise.need {
        :kept
      } else if book.year >= promise.need.until {
        :broken
      } else {
        :waiting
      }
  }
}

pub fn play(edit book: Ledger, move: Move) {
  claim succeeds == is_allowed(old book, move)
  claim if is_in_order(old book) { is_in_order(book) }
  claim if fails { identical(book, old book) }
  claim ledger.all_follow(book.squares, old book.squares)
  claim if succeeds and move is :make(need, squares) {
    made = old book.objects.size
    book.keeps_all_but(made, old book)
      and book.tenure_of(made).need == need
      and went_into(book, old book, made, squares)
  }

  claim if succeeds and move is :patch(object, squares) {
    book.keeps_all_but(object, old book)
      and book.tenure_of(object).status == :in_use
      and went_into(book, old book, object, squares)
  }

  claim if succeeds and move is :take_apart(object) {
    book.keeps_all_but(object, old book) and book.tenure_of(object).status == :gone
  }

  claim if succeeds and move is :hand_on(object, need) {
    book.year == old book.year
      and book.squares == old book.squares
      and book.has_changed_hands(object, need, old book)
  }

  // Nobody loses a thing that they still need, or the ending that it earned them. Nobody is sent
  // home with a hole, or left asking, and no metal is gained or lost.
  claim if succeeds and move is :hand_on(object, need) {
    giver = (old book).tenure_of(object).need
    giver.until <= book.year
      and end_of_need(book, giver) == end_of_need(old book, giver)
      and book.holes(object) == 0
      and not visits(book).has(Visit { need, stage: :asking })
      and book.tally() == (old book).tally()
  }

  // A promise uses no metal, and no other move adds one to the book or strikes one out.
  claim if succeeds and move is :promise(need) {
    book.year == old book.year
      and book.squares == old book.squares
      and book.objects == old book.objects
      and book.tenures == old book.tenures
      and book.promises
        == old book.promises
          + [Promise { need, year: book.year, tenures_before: book.tenures.size }]
      and order_book.has(book, need)
  } else {
    book.promises == old book.promises
  }

  claim if succeeds and is_in_order(old book) and are_promises_in_order(old book) {
    have_promises_followed(book, old book, move)
  }

  claim if is_in_order(old book) and are_promises_in_order(old book) { are_promises_in_order(book) }

  claim if succeeds and move == :close_shop {
    (book.year == 2024 or any visit in visits(book) { not visit.is_promised(book) })
      and if is_in_order(old book) { has_moved_on(book, old book) }
  }

  // No year is skipped in which somebody calls who isn't in the order book, and none passes with
  // anything on the bench.
  claim before Ledger.pass_year(passing) {
    (passing.year == old book.year or every visit in visits(passing) { visit.is_promised(passing) })
      and if is_in_order(old book) { is_bench_clear(passing) }
  }

  match move {
    :make(need, squares) => {
      if not visits(book).has(Visit { need, stage: :asking }) { fail NotAtTheStall {} }
      book.make(need, wear.thickest_first(book.squares, squares))
    }
    :patch(object, _) | :take_apart(object) | :hand_on(object, _)
      if object >= book.objects.size => fail NotAtTheStall {}
    :patch(object, squares) => book.patch(object, wear.thickest_first(book.squares, squares))
    :take_apart(object) => book.take_apart(object)
    :close_shop => close_shop(edit book)
    :promise(need) => {
      if not visits(book).has(Visit { need, stage: :asking }) { fail NotAtTheStall {} }
      if order_book.obstacle(book, need) is some(obstacle) { fail obstacle }
      book.promise(need)
    }
    :hand_on(object, need) => {
      if not visits(book).has(Visit { need, stage: :asking }) { fail NotAtTheStall {} }
      book.hand_on(object, need)
    }
  }

  prove if is_in_order(old book) and move != :close_shop { is_in_order(book) } by {
    orders_stand(book, old book, orders.all)
  }

  prove if is_in_order(old book)
      and move is not :close_shop | :promise(_)
      and are_promises_in_order(old book) {
    are_promises_in_order(book)
  } by {
    promises_stand(book, old book)
  }

  prove if is_in_order(old book) and move is :promise(_) and are_promises_in_order(old book) {
    are_promises_in_order(book)
  } by {
    if move is :promise(need) { promise_fits(book, old book, need) }
  }

  prove if is_in_order(old book) and are_promises_in_order(old book) {
    have_promises_followed(book, old book, move)
  } by {
    promises_follow(book, old book, move)
  }
}

// The ledger as it would be after a move, or none if the rules refuse it.
pub fn try_move(book: Ledger, move: Move) -> Ledger? {
  var trial = copy book
  play(edit trial, move) catch _ { return none }
  trial
}

// Whatever is left on the bench is taken apart, and then the years pass until somebody stops them.
fn close_shop(edit book: Ledger) {
  claim succeeds == (old book.year < last_year)
  claim if succeeds { book.year == last_year or stops_time(book) }
  claim if succeeds and is_in_order(old book) { has_moved_on(book, old book) }
  claim if is_in_order(old book) { is_in_order(book) }
  claim keeps_promises(book, old book)
  claim if fails { identical(book, old book) }
  claim ledger.all_follow(book.squares, old book.squares)

  if book.year == last_year { fail ledger.Refusal.no_years_left }
  clear_bench(edit book)
  wait_a_year(edit book)
  while book.year < last_year and not stops_time(book) {
    invariant if is_in_order(old book) { is_in_order(book) and has_moved_on(book, old book) }
    invariant keeps_promises(book, old book)

    // Whatever is on the bench has a caller who would have stopped time.
    proof quiet_bench_is_clear(book)
    wait_a_year(edit book)
  }
}

spec fn is_bench_clear(book: Ledger) -> Bool {
  every tenure in book.tenures { not tenure.status.is_on_bench() }
}

fn clear_bench(edit book: Ledger) {
  claim succeeds and is_bench_clear(book) and book.year == old book.year
  claim book.objects == old book.objects and book.tenures.size == old book.tenures.size
  claim every id, before in old book.tenures {
    tenure = book.tenures[id]
    if before.status.is_on_bench() {
      tenure.status == :gone and tenure.object == before.object and tenure.need == before.need
    } else {
      tenure == before
    }
  }

  claim ledger.all_follow(book.squares, old book.squares)
  claim if is_in_order(old book) { is_in_order(book) }
  claim keeps_promises(book, old book)

  for id in 0..book.objects.size {
    // This is what lets the orders and the promises stand.
    invariant do_ended_needs_stand(book, old book)

    if book.tenure_of(id).status.is_on_bench() { book.take_apart(id) }
  }

  proof orders_stand(book, old book, orders.all)
  proof promises_stand(book, old book)
}

fn wait_a_year(edit book: Ledger) {
  claim if is_in_order(old book) and is_bench_clear(old book) { is_in_order(book) }
  claim keeps_promises(book, old book)

  book.pass_year()
  proof orders_stand(book, old book, orders.all)
  proof promises_stand(book, old book)
}

// Plays a game from its start, as far as its first move that the rules refuse. Returns the ledger,
// and the number of moves that were played.
pub fn replay(moves: [Move]) -> (Ledger, Size) {
  // No save can crash or hang this, even one that was written by hand.
  claim never panics
  claim terminates

  claim is_in_order(result.0) and are_promises_in_order(result.0)
  claim are_promised_present(result.0, visits(result.0))
  claim result.1 == moves.size
    or (result.1 < moves.size and not is_allowed(result.0, moves[result.1]))

  var book = Ledger()
  for played, move in moves {
    play(edit book, move) catch _ { return (book, played) }
  }

  (book, moves.size)
}
