// When "Send them away?" is asked, and whom it names.
import test_tabs { BrowserTab, css, wait }
import ../helpers {
  can, hinges, iddir_stove, lamp, make_for, open_game, plane, run_of, save_of, sign, stove,
  stove_given_back, text, tray, trunk,
}
import ../rules/careless { Turn, can_be_sent_home, careless_game }
import ../rules/games
import ../rules/order_book
import ../rules/workshop
import ../story/people

with test_tabs

const do_without = "Whoever leaves now will have to do without."

fn question(tab: BrowserTab) -> Text {
  tab.click("Let time pass")
  text(tab, "dialog p")
}

fn would_be_broken(names: [Text]) -> Text {
  names.map(name => "Your promise to {name} would be broken.").join(" ")
}

test "it asks before it sends anyone away, and Undo brings them back after a reload" {
  tab = open_game([])
  tab.click("Let time pass")
  tab.click("Keep working")
  expect tab.texts(css("#year")) == ["1994"] and tab.is_disabled("Undo")
  tab.click("Let time pass")
  tab.click("Send them away")
  tab.reload()
  expect tab.texts(css("#year")) == ["1997"]
  expect tab.texts(css(".caller")) == ["Hirut tray · 12", "Gizaw lorry · 6"]
  tab.click("Undo")
  expect tab.texts(css("#year")) == ["1994"]
}

// In 1997 there are 10 squares in stock, and 17 on the bench. Hirut's trunk takes 18.
test "it asks about callers who could be served from what's on the bench" {
  moves = games.whole_game(0)
  tab = open_game(moves[..9])
  tab.click("Hirut trunk · 18")
  expect text(tab, ".shortfall") == "You’re 8 squares short."
  expect tab.is_visible("There’s enough in the other things on the bench.")
  tab.click("Let time pass")
  expect tab.has_text(css("dialog"), "Still waiting: Hirut, Gizaw.")

  later = open_game(moves[..17])
  later.click("Let time pass")
  expect later.is_visible("Send them away")
}

test "nobody in the order book is said to be still waiting" {
  tab = open_game([:promise(tray), :close_shop])
  expect text(tab, ".caller") == "Almaz promised · 12 | Hirut tray · 12 | Gizaw lorry · 6"
  tab.click("Let time pass")
  expect text(tab, "dialog p").starts_with("Still waiting: Hirut, Gizaw.")
  for control in [
    "Keep working", "Next: Hirut", "Promise it", "Next: Gizaw", "Promise it", "Close for the year",
  ] {
    tab.click(control)
  }

  expect text(tab, "dialog p") == would_be_broken(["Almaz", "Hirut", "Gizaw"])
  tab.click("Send them away")
  expect text(tab, "#year") == "2000" and tab.is_visible("Nobody is waiting on a promise.")
}

test "it isn't asked if everyone is in the order book, and can still be served next time" {
  tab = open_game([:promise(hinges), :close_shop])
  for caller in ["Hirut tray · 12", "Gizaw lorry · 6"] { make_for(tab, caller, :thin) }
  tab.click("Let time pass")
  expect text(tab, "#year") == "2000" and tab.is_visible("Bekele promised · 4")
}

test "it warns of a promise just before it would be broken, even if nobody else is waiting" {
  tab = open_game([:promise(tray), :promise(plane)])
  expect question(tab)
    == "Still waiting: Zemzem, Bekele, Tolosa, Hirut, Semhar, Gizaw, Tsehay. {do_without} Your promise to Dawit would be broken."
  tab.click("Send them away")
  wait(1s)
  for caller in ["Hirut tray · 12", "Gizaw lorry · 6"] { make_for(tab, caller, :thick) }
  expect text(tab, "#year, span.stock") == "1997 | 78 in stock"
  expect question(tab) == "Your promise to Almaz would be broken."
  tab.click("Keep working")
  make_for(tab, "Almaz promised · 12", :thick)
  expect question(tab) == "" and text(tab, "#year") == "2000"
}

test "it warns of each promise in a sentence of its own, for as long as there's metal to keep it" {
  tab = open_game([:promise(plane), :promise(lamp), :promise(sign)])
  for caller in [
    "Almaz tray · 12", "Zemzem stove · 20", "Tsehay stove · 20", "Tolosa can · 15",
    "Semhar trunk · 18",
  ] {
    make_for(tab, caller, :thin)
  }

  expect text(tab, "span.stock") == "11 in stock"
  expect question(tab)
    == "Still waiting: Bekele. {do_without} {would_be_broken(["Dawit", "Hirut", "Gizaw"])}"
  tab.click("Keep working")
  make_for(tab, "Bekele hinges · 4", :thin)
  expect text(tab, "span.stock") == "7 in stock"
  expect question(tab) == would_be_broken(["Dawit", "Hirut"])
}

test "it doesn't warn of a promise that will only be broken later, once its caller is abroad" {
  tab = open_game([:promise(trunk), :make(stove, run_of(12, 10) + run_of(24, 10)), :close_shop])
  expect text(tab, "#year") == "1997" and tab.is_visible("Semhar promised · 18")
  expect question(tab) == "Still waiting: Hirut, Gizaw. {do_without}"
  tab.click("Send them away")
  wait(1s)
  expect text(tab, "#year, .promises li")
    == "1998 | Semhar’s wedding trunk 18 squares, until 1999 · abroad"
  expect question(tab) == "Still waiting: Zemzem. {do_without}"
  tab.click("Send them away")
  expect text(tab, "#year") == "2000" and tab.is_visible("1999 · Semhar went without")
}

test "it warns of a promise that handing on would keep" {
  tab = open_game(stove_given_back())
  expect question(tab)
    == "Still waiting: Almaz, Zemzem. {do_without} Your promise to Tsehay would be broken."
  for control in ["Keep working", "Hand it on to Tsehay"] { tab.click(control) }
  expect question(tab) == "Still waiting: Almaz, Zemzem. {do_without}"
}

test "it names someone who could be handed a thing, though there's no metal for them" {
  tab = open_game(games.short_of_a_stove())
  tab.click("Almaz stove · 20")
  expect text(tab, "#year, .shortfall") == "2009 | You’re 16 squares short."
  expect not tab.is_visible("There’s enough in the other things on the bench.")
  tab.click("Gizaw returns stove")
  expect text(tab, ".salvage") == "Taken apart, it would give 12 to stock and 8 to waste."
  tab.click("Let time pass")
  expect text(tab, "dialog p").starts_with("Still waiting: Almaz, Tolosa.")
  for control in ["Keep working", "Hand it on to Almaz", "Let time pass"] { tab.click(control) }
  expect not tab.is_visible("Send them away")
}

test "it names someone who could be handed a thing once their worn one was taken apart" {
  tab = open_game(games.short_of_hinges())
  tab.click("Zemzem patch · 4")
  expect text(tab, "#year, span.stock") == "2009 | 0 in stock"
  expect not tab.is_visible("There’s enough in the other things on the bench.")
  expect question(tab) == "Still waiting: Zemzem. {do_without}"
  for control in [
    "Keep working",
    "Take it apart",
    "Tsehay returns hinges",
    "Hand it on to Zemzem",
  ] {
    tab.click(control)
  }

  expect question(tab) == ""
}

// What should have been asked before time passed, going by what then really happened.
fn fair_warning(turn: Turn) -> Text {
  var waiting = List<Text>(), broken = List<Text>()
  for visit in workshop.visits(turn.before) {
    if not can_be_sent_home(turn.before, visit.need) { continue }
    name = people.of(visit.need.household).name
    promise = order_book.find(turn.before, visit.need, :waiting) else {
      waiting.push(name)
      continue
    }

    if order_book.standing(turn.after, promise) == :broken {
      broken.push("Your promise to {name} would be broken.")
    }
  }

  if not waiting.is_empty() {
    broken.insert(0, "Still waiting: {waiting.join(", ")}. {do_without}")
  }

  broken.join(" ")
}

test "in careless games, nobody who could be served is let down without being named" {
  set_time_limit(5m)
  turns = careless_game(each(0..4), may_promise: true, may_hand_on: true)
  tab = open_game([])
  for at, turn in turns {
    if turn.move != :close_shop { continue }
    tab.store(:local, "drum", save_of(turns[..at].map(earlier => earlier.move)))
    expect question(tab) == fair_warning(turn)
    if tab.is_visible("Keep working") { tab.click("Keep working") }
    wait(1s)
  }
}
