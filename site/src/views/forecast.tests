import test_tabs { BrowserTab, css }
import ../helpers { open_game, plane, press_squares, run_of, text }
import ../rules/careless { careless_moves }
import ../rules/households { Need, circumstance }
import ../rules/workshop { Move }

with test_tabs

// Nobody has been served. Gizaw is busy this year and the next, and Hirut isn't.
fn open_2006() -> BrowserTab { open_game(List.filled(4, :close_shop)) }

fn chalk_rows(tab: BrowserTab, rows: [Int]) {
  for row in rows {
    for column in "ABCDEFGHIJ".chars { press_squares(tab, "{column}{row}") }
  }
}

// How many of the row's years are covered, spare, covered only at steady use, and missed.
fn blocks(tab: BrowserTab) -> List<Int> {
  ["covered", "spare", "steady-only", "missed"].map(name => tab.count(css("rect.{name}")))
}

test "a stove that's back early after two busy years isn't said to last" {
  tab = open_2006()
  tab.click("Gizaw stove · 20")
  chalk_rows(tab, [3, 4])
  expect text(tab, "#year") == "2006"
  expect text(tab, ".forecast")
    == "It may wear through early, in 2008 at this pace, or 2010 at steady use."
  expect tab.count(css(".forecast .warning")) == 1 and blocks(tab) == [2, 0, 2, 0]

  tab.click("Rub out")
  chalk_rows(tab, [2, 3])
  expect text(tab, ".forecast") == "It should last, until 2009 at this pace, or 2012 at steady use."
  expect tab.count(css(".forecast .success")) == 1 and blocks(tab) == [3, 0, 3, 0]
}

test "a household that isn't busy this year gets just the one year" {
  tab = open_2006()
  tab.click("Hirut stove · 20")
  chalk_rows(tab, [3, 4])
  expect text(tab, ".forecast") == "It will wear through early, in 2010 at steady use."
  expect blocks(tab) == [4, 0, 0, 2]
}

// Zemzem is busy in 1996 and 1997. This is her stove, from A3 to J3 and A4 to J4.
const stove: Move = :make(helpers.stove, run_of(24, 10) + run_of(36, 10))

test "busy years that lie ahead aren't given away" {
  tab = open_game([stove])
  tab.click("Zemzem served")
  expect text(tab, ".forecast") == "It will wear through early, in 1998 at steady use."
}

test "a patch in a busy year gets each of the three verdicts, before the job and after" {
  (squares, tone, years, said) = each(
    (
      "E6, F6, G6, H6",
      "danger",
      [1, 0, 1, 1],
      "It will wear through early, in 1998 at this pace, or 1999 at steady use.",
    ),
    (
      "A1, B1, C1, D1",
      "warning",
      [2, 0, 2, 0],
      "It may wear through early, in 1999 at this pace, or 2001 at steady use.",
    ),
    (
      "Lid 1, Lid 2, Lid 4, Lid 5",
      "success",
      [3, 1, 3, 0],
      "It should last, until 2001 at this pace, or 2004 at steady use.",
    ),
  )

  tab = open_game([stove, :close_shop])
  tab.click("Zemzem patch · 4")
  press_squares(tab, squares)
  expect text(tab, "#year, .forecast") == "1997 | {said}" and blocks(tab) == years
  tab.click("Patch it")
  expect text(tab, ".forecast") == said and blocks(tab) == years
  expect tab.count(css(".forecast .{tone}")) == 1
}

// A1 was the plane's nose, and is down to 0.43 mm, which a firebox takes in any one year.
test "a hole that comes in the same year at either pace is given once" {
  tab = open_game([stove, :make(plane, [0, 2, 4]), :close_shop, :take_apart(1)])
  tab.click("Zemzem patch · 4")
  press_squares(tab, "A1, B1, C1, D1")
  expect text(tab, ".forecast") == "It will wear through early, in 1998 at this pace."
  expect blocks(tab) == [1, 0, 0, 2]
}

test "a patch that may wear through can still serve, once the busy years are over" {
  (ledger, _) = workshop.replay([stove, :close_shop, :patch(0, [0, 1, 2, 3]), :close_shop])
  expect ledger.year == 2000 and ledger.tenure_of(0).status == :finished
}

test "in a busy year, what \"should last\" does, and what \"will wear through early\" does too" {
  set_time_limit(5m)
  moves = careless_moves(each(0..8))
  (end, _) = workshop.replay(moves)
  var (ledger, _) = workshop.replay([])
  for at, move in moves {
    workshop.play(edit ledger, move)
    id = match move {
      :make(_, _) => ledger.objects.size - 1
      :patch(object, _) => object
      :take_apart(_) | :close_shop | :promise(_) | :hand_on(_, _) => continue
    }

    need = ledger.tenure_of(id).need
    if circumstance(need.household, ledger.year) != :busy { continue }
    next = end.tenure_of(id).events.first_where(event => event.year > ledger.year)
      else panic("it never came back")
    has_early_hole = next.what is :wore_through | :made_do and next.year < need.until

    // Undo brings up the job's caller, with their chalk.
    tab = open_game(moves[..at + 1])
    tab.click("Undo")
    said = text(tab, ".forecast")
    expect not said.starts_with(
      if has_early_hole { "It should last" } else { "It will wear through" }
    )
    tab.click(if move is :make(_, _) { "Make it" } else { "Patch it" })
    expect text(tab, ".forecast") == said
    tab.close()
  }
}
