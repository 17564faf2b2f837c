// Games that were saved by earlier versions have to open as they did then.
import codec
import sha256 { Sha256 }
import ../helpers { save_of }
import ../story/news
import ../story/words
import ./careless { careless_game, careless_moves }
import ./forecasts
import ./ledger { Ledger }
import ./lost_years
import ./order_book
import ./workshop

fn year_squares_and_orders(ledger: Ledger) -> Text {
  squares = ledger.squares.map(square => "{square.thickness} {square.place.object() else -1}")
  placed = workshop.placed_orders(ledger).map(words.object_name)
  "{ledger.year} {ledger.tally().stock} {squares.join(",")} {placed.join(",")}"
}

// The digest was taken from the program as it was then. It covers the saved text too.
test "after each move of 20 old games, the year, the squares and the orders are as they were" {
  set_time_limit(120s)
  var digest = Sha256()
  for seed in 0..20 {
    var ledger = Ledger()
    for move in careless_moves(seed) {
      workshop.play(edit ledger, move)
      digest.add("{save_of([move])} {year_squares_and_orders(ledger)}\n")
    }
  }

  expect codec.hex(digest.digest())
    == "5fd6d6c58d8097c02e26c052e5571fe65b4b06b3b596194e741037c2335051a6"
}

fn callers_promises_and_endings(ledger: Ledger) -> Text {
  callers = workshop.visits(ledger).map(visit => {
    hole = forecasts.for_job(ledger, visit, [])?.first_hole else 0
    "{words.object_name(visit.need)} {visit.object() else -1} {visit.is_waiting()} {hole}"
  })

  promises = ledger.promises.map(promise => "{order_book.standing(ledger, promise).name}")
  endings = workshop.placed_orders(ledger).map(
    need => "{words.years_lost(ledger, need)} {lost_years.ending(ledger, need)?.label else ""}"
  )
  talk = news.so_far(ledger).map(item => "{item.year} {item.headline} {item.text}")
  (callers + promises + endings + talk).join(",")
}

// This digest was taken just before things could be handed on.
test "after each move of 12 games with promises, the callers, endings and news are as they were too" {
  set_time_limit(120s)
  var digest = Sha256()
  for seed in 0..12 {
    for turn in careless_game(seed, may_promise: true) {
      digest.add("{save_of([turn.move])} {year_squares_and_orders(turn.after)}\n")
      digest.add("{turn.after.objects.size} {callers_promises_and_endings(turn.after)}\n")
    }
  }

  expect codec.hex(digest.digest())
    == "a382286e6765cfa6b2c00f498c8730d03ba081699792cc308929a4fe2d23d75b"
}

// This one was taken just before a square's story named each of its owners.
test "after each move of 12 games with handing on, each square's lives are as they were too" {
  set_time_limit(120s)
  var digest = Sha256()
  for seed in 0..12 {
    for turn in careless_game(seed, may_promise: true, may_hand_on: true) {
      lives = turn.after.squares.map(square => square.lives().map(object => "{object}").join(" "))
      digest.add("{save_of([turn.move])} {year_squares_and_orders(turn.after)} {lives.join(",")}\n")
    }
  }

  expect codec.hex(digest.digest())
    == "f1aad68be3892949688c8320a777a48796abe02004f0df9b1d212705ff622e42"
}
