// Games that were saved before there was an order book have to open as they did then.
import codec
import sha256 { Sha256 }
import ../helpers { save_of }
import ../story/words
import ./careless { careless_moves }
import ./ledger { Ledger }
import ./workshop

fn year_squares_and_orders(book: Ledger) -> Text {
  squares = book.squares.map(square => "{square.thickness} {square.place.object() else -1}")
  placed = workshop.placed_orders(book).map(words.object_name)
  "{book.year} {book.tally().stock} {squares.join(",")} {placed.join(",")}"
}

// The digest was taken from the program as it was then. It covers the saved text too.
test "after each move of 20 old games, the year, the squares and the orders are as they were" {
  set_time_limit(120s)
  var digest = Sha256()
  for seed in 0..20 {
    var book = Ledger()
    for move in careless_moves(seed) {
      workshop.play(edit book, move)
      digest.add("{save_of([move])} {year_squares_and_orders(book)}\n")
    }
  }

  expect codec.hex(digest.digest())
    == "5fd6d6c58d8097c02e26c052e5571fe65b4b06b3b596194e741037c2335051a6"
}
