// Whom "Send them away?" names.
import test_tabs { BrowserTab, css, wait }
import ../helpers {
  can, iddir_stove, lamp, make_for, open_game, plane, run_of, save_of, sign, stove,
  stove_given_back, text, tray, trunk,
}
import ../rules/careless { Turn, can_be_sent_home, careless_game }
import ../rules/games
import ../rules/order_book
import ../rules/workshop
import ../story/people

with test_tabs

const do_without = "Whoever leaves now will have to do without."

fn question(tab: BrowserTab) -> Text {
  tab.click("Let time pass")
  text(tab, "dialog p")
}

fn would_be_broken(names: [Text]) -> Text {
  names.map(name => "Your promise to {name} would be broken.").join(" ")
}

test "it warns of a promise just before it would be broken, even if nobody else is waiting" {
  tab = open_game([:promise(tray), :promise(plane)])
  expect question(tab)
    == "Still waiting: Zemzem, Bekele, Tolosa, Hirut, Semhar, Gizaw, Tsehay. {do_without} Your promise to Dawit would be broken."
  tab.click("Send them away")
  wait(1s)
  for caller in ["Hirut tray · 12", "Gizaw lorry · 6"] { make_for(tab, caller, :thick) }
  expect text(tab, "#year, span.stock") == "1997 | 78 in stock"
  expect question(tab) == "Your promise to Almaz would be broken."
  tab.click("Keep working")
  make_for(tab, "Almaz promised · 12", :thick)
  expect question(tab) == "" and text(tab, "#year") == "2000"
}

test "it warns of each promise in a sentence of its own, for as long as there's metal to keep it" {
  tab = open_game([:promise(plane), :promise(lamp), :promise(sign)])
  for caller in [
    "Almaz tray · 12", "Zemzem stove · 20", "Tsehay stove · 20", "Tolosa can · 15",
    "Semhar trunk · 18",
  ] {
    make_for(tab, caller, :thin)
  }

  expect text(tab, "span.stock") == "11 in stock"
  expect question(tab)
    == "Still waiting: Bekele. {do_without} {would_be_broken(["Dawit", "Hirut", "Gizaw"])}"
  tab.click("Keep working")
  make_for(tab, "Bekele hinges · 4", :thin)
  expect text(tab, "span.stock") == "7 in stock"
  expect question(tab) == would_be_broken(["Dawit", "Hirut"])
}

test "it doesn't warn of a promise that will only be broken later, once its caller is abroad" {
  tab = open_game([:promise(trunk), :make(stove, run_of(12, 10) + run_of(24, 10)), :close_shop])
  expect text(tab, "#year") == "1997" and tab.is_visible("Semhar promised · 18")
  expect question(tab) == "Still waiting: Hirut, Gizaw. {do_without}"
  tab.click("Send them away")
  wait(1s)
  expect text(tab, "#year, .promises li")
    == "1998 | Semhar’s wedding trunk 18 squares, until 1999 · abroad"
  expect question(tab) == "Still waiting: Zemzem. {do_without}"
  tab.click("Send them away")
  expect text(tab, "#year") == "2000" and tab.is_visible("1999 · Semhar went without")
}

test "it warns of a promise that handing on would keep" {
  tab = open_game(stove_given_back())
  expect question(tab)
    == "Still waiting: Almaz, Zemzem. {do_without} Your promise to Tsehay would be broken."
  for control in ["Keep working", "Hand it on to Tsehay"] { tab.click(control) }
  expect question(tab) == "Still waiting: Almaz, Zemzem. {do_without}"
}

test "it names someone who could be handed a thing once their worn one was taken apart" {
  tab = open_game(games.short_of_hinges())
  tab.click("Zemzem patch · 4")
  expect text(tab, "#year, span.stock") == "2009 | 0 in stock"
  expect not tab.is_visible("There’s enough in the other things on the bench.")
  expect question(tab) == "Still waiting: Zemzem. {do_without}"
  for control in [
    "Keep working",
    "Take it apart",
    "Tsehay returns hinges",
    "Hand it on to Zemzem",
  ] {
    tab.click(control)
  }

  expect question(tab) == ""
}

// What should have been asked before time passed, going by what then really happened.
fn fair_warning(turn: Turn) -> Text {
  var waiting = List<Text>(), broken = List<Text>()
  for visit in workshop.visits(turn.before) {
    if not can_be_sent_home(turn.before, visit.need) { continue }
    name = people.of(visit.need.household).name
    promise = order_book.find(turn.before, visit.need, :waiting) else {
      waiting.push(name)
      continue
    }

    if order_book.standing(turn.after, promise) == :broken {
      broken.push("Your promise to {name} would be broken.")
    }
  }

  if not waiting.is_empty() {
    broken.insert(0, "Still waiting: {waiting.join(", ")}. {do_without}")
  }

  broken.join(" ")
}

test "in careless games, nobody who could be served is let down without being named" {
  set_time_limit(5m)
  turns = careless_game(each(0..4), may_promise: true, may_hand_on: true)
  tab = open_game([])
  for at, turn in turns {
    if turn.move != :close_shop { continue }
    tab.store(:local, "drum", save_of(turns[..at].map(earlier => earlier.move)))
    expect question(tab) == fair_warning(turn)
    if tab.is_visible("Keep working") { tab.click("Keep working") }
    wait(1s)
  }
}
