import test_tabs { BrowserTab, css }
import ../helpers { open_game, press_squares, text }
import ../rules/careless { careless_moves }
import ../rules/households { circumstance }
import ../rules/workshop

with test_tabs

// Nobody has been served. Gizaw is busy this year and the next, and Hirut isn't.
fn open_2006() -> BrowserTab { open_game(List.filled(4, :close_shop)) }

fn chalk_rows(tab: BrowserTab, rows: [Int]) {
  for row in rows {
    for column in "ABCDEFGHIJ".chars { press_squares(tab, "{column}{row}") }
  }
}

test "a stove that's back early after two busy years isn't said to last" {
  tab = open_2006()
  tab.click("Gizaw stove · 20")
  chalk_rows(tab, [3, 4])
  expect text(tab, "#year") == "2006"
  expect text(tab, ".forecast")
    == "It may wear through early, in 2008 at this pace, or 2010 at steady use."
}

test "in a busy year, what \"should last\" does, and what \"will wear through early\" does too" {
  set_time_limit(5m)
  moves = careless_moves(each(0..8))
  (end, _) = workshop.replay(moves)
  var (book, _) = workshop.replay([])
  for at, move in moves {
    workshop.play(edit book, move)
    id = match move {
      :make(_, _) => book.objects.size - 1
      :patch(object, _) => object
      :take_apart(_) | :close_shop => continue
    }

    need = book.objects[id].need
    if circumstance(need.household, book.year) != :busy { continue }
    next = end.objects[id].events.first_where(event => event.year > book.year)
      else panic("it never came back")
    has_early_hole = next.what is :wore_through | :made_do and next.year < need.until

    // Undo brings up the job's caller, with their chalk.
    tab = open_game(moves[..at + 1])
    tab.click("Undo")
    said = text(tab, ".forecast")
    expect not said.starts_with(
      if has_early_hole { "It should last" } else { "It will wear through" }
    )
    tab.click(if move is :make(_, _) { "Make it" } else { "Patch it" })
    expect text(tab, ".forecast") == said
    tab.close()
  }
}
