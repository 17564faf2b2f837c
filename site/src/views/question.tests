// Whom "Send them away?" names.
import test_tabs { BrowserTab, css, wait }
import ../helpers { make_for, open_game, plane, save_of, stove_given_back, text, tray }
import ../rules/careless { Turn, can_be_sent_home, careless_game }
import ../rules/games
import ../rules/order_book
import ../rules/workshop
import ../story/people

with test_tabs

const do_without = "Whoever leaves now will have to do without."

fn question(tab: BrowserTab) -> Text {
  tab.click("Let time pass")
  text(tab, "dialog p")
}

test "it warns of a promise just before it would be broken, even if nobody else is waiting" {
  tab = open_game([:promise(tray), :promise(plane)])
  expect question(tab)
    == "Still waiting: Zemzem, Bekele, Tolosa, Hirut, Semhar, Gizaw, Tsehay. {do_without} Your promise to Dawit would be broken."
  tab.click("Send them away")
  wait(1s)
  for caller in ["Hirut tray · 12", "Gizaw lorry · 6"] { make_for(tab, caller, :thick) }
  expect text(tab, "#year, span.stock") == "1997 | 78 in stock"
  expect question(tab) == "Your promise to Almaz would be broken."
  tab.click("Keep working")
  make_for(tab, "Almaz promised · 12", :thick)
  expect question(tab) == "" and text(tab, "#year") == "2000"
}

test "it warns of a promise that handing on would keep" {
  tab = open_game(stove_given_back())
  expect question(tab)
    == "Still waiting: Almaz, Zemzem. {do_without} Your promise to Tsehay would be broken."
  for control in ["Keep working", "Hand it on to Tsehay"] { tab.click(control) }
  expect question(tab) == "Still waiting: Almaz, Zemzem. {do_without}"
}

test "it names someone who could be handed a thing once their worn one was taken apart" {
  tab = open_game(games.short_of_hinges())
  tab.click("Zemzem patch · 4")
  expect text(tab, "#year, span.stock") == "2009 | 0 in stock"
  expect not tab.is_visible("There’s enough in the other things on the bench.")
  expect question(tab) == "Still waiting: Zemzem. {do_without}"
  for control in [
    "Keep working",
    "Take it apart",
    "Tsehay returns hinges",
    "Hand it on to Zemzem",
  ] {
    tab.click(control)
  }

  expect question(tab) == ""
}

// What should have been asked before time passed, going by what then really happened.
fn fair_warning(turn: Turn) -> Text {
  var waiting = List<Text>(), broken = List<Text>()
  for visit in workshop.visits(turn.before) {
    if not can_be_sent_home(turn.before, visit.need) { continue }
    name = people.of(visit.need.household).name
    promise = order_book.find(turn.before, visit.need, :waiting) else {
      waiting.push(name)
      continue
    }

    if order_book.standing(turn.after, promise) == :broken {
      broken.push("Your promise to {name} would be broken.")
    }
  }

  if not waiting.is_empty() {
    broken.insert(0, "Still waiting: {waiting.join(", ")}. {do_without}")
  }

  broken.join(" ")
}

test "in careless games, nobody who could be served is let down without being named" {
  set_time_limit(5m)
  turns = careless_game(each(0..4), may_promise: true, may_hand_on: true)
  tab = open_game([])
  for at, turn in turns {
    if turn.move != :close_shop { continue }
    tab.store(:local, "drum", save_of(turns[..at].map(earlier => earlier.move)))
    expect question(tab) == fair_warning(turn)
    if tab.is_visible("Keep working") { tab.click("Keep working") }
    wait(1s)
  }
}
