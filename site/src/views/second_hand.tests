// Handing a thing on, at the counter.
import test_tabs { BrowserTab, css, wait }
import ../helpers {
  lamp_given_back, let_time_pass, loom_lamp, open_game, press_squares, run_of, save_of, square,
  stove_given_back, study_lamp, text,
}
import ../rules/games
import ../rules/households { Need }
import ../rules/workshop { Move }

with test_tabs

const because_of_the_hole = "It can’t be handed on, because it has a hole."

fn open_lamp(first: Int) -> BrowserTab {
  tab = open_game(lamp_given_back(first))
  tab.click("Hirut returns lamp")
  tab
}

fn offers(tab: BrowserTab) -> Text { text(tab, ".offer button, .offer p") }

test "Hirut's lamp is offered to Gizaw alone, and goes home with him as it is" {
  tab = open_lamp(74)
  tally = "79 in stock + 17 in objects + 0 waste = 96 squares"
  expect text(tab, "#year, .tally p") == "1997 | {tally}"
  expect offers(tab)
    == "Hand it on to Gizaw | Needed until 2003. | It should last, until 2004 at steady use."
  expect tab.count(css(".why-not")) == 0
  tab.click("Hand it on to Gizaw")
  expect text(tab, ".handed-on") == "It goes home second-hand, as Gizaw’s loom lamp."
  expect tab.is_focused(css("#counter"))
    and offers(tab) == ""
    and not tab.is_visible("Take it apart")
  expect tab.is_visible("Hirut returned") and not tab.is_visible("Gizaw lamp · 4")
  expect text(tab, ".tally p") == tally and tab.is_visible("Lid 3, 0.93 mm, in Gizaw’s loom lamp")

  tab.click("Gizaw served")
  expect text(tab, "#counter, .forecast")
    == "Gizaw’s loom lamp | It should last, until 2004 at steady use."
  expect text(tab, ".speech").starts_with("It goes home second-hand.")
    and tab.count(css(".shelf")) == 0
  tab.click("Biography")
  press_squares(tab, "Lid 3")
  expect text(tab, ".subject h2") == "Lid 3: 1 life"
}

test "it sees Gizaw through, and is offered to two more" {
  tab = open_game(lamp_given_back(74) + [:hand_on(2, loom_lamp)])
  for _ in 0..2 { let_time_pass(tab) }
  expect text(tab, "#year, #counter, .years-lost")
    == "2003 | Gizaw’s loom lamp | 0 of 6 years lost: seen through."
  tab.click("Households")
  expect text(tab, "#home-gizaw .provenance") == "It came second-hand from Hirut in 1997."
  tab.click("Workshop")
  early = "It will wear through early, in 2004 at steady use."
  expect offers(tab)
    == "Hand it on to Dawit | Needed until 2006. | {early} | Hand it on to Tolosa | Needed until 2009. | {early}"
  tab.click("Hand it on to Dawit")
  expect tab.is_visible("Tolosa lamp · 4") and offers(tab) == ""
  let_time_pass(tab)
  expect text(tab, "#year, .caller, #counter") == "2004 | Dawit patch · 1 | Dawit’s study lamp"
  tab.click("Households")
  expect text(tab, "#home-dawit .provenance") == "It came second-hand from Gizaw in 2003."
}

test "a lamp that will wear through early can be handed on anyway" {
  tab = open_lamp(12)
  expect text(tab, ".offer .forecast") == "It will wear through early, in 2002 at steady use."
  tab.click("Hand it on to Gizaw")
  for _ in 0..2 { let_time_pass(tab) }
  expect text(tab, "#year, .caller, .years-lost")
    == "2002 | Gizaw patch · 1 | 1 of 6 years lost so far."
  expect tab.count(css(".sheet .hole")) == 1 and tab.count(css("{square("A2")} .hole")) == 1
  press_squares(tab, "Lid 1")
  tab.click("Patch it")
  expect text(tab, ".speech") == "It goes back to Shiro Meda with its rivets shining."
}

test "a hole is given as the reason, but only while somebody is asking" {
  tab = open_lamp(64)
  expect tab.count(css(".counter .hole")) == 1 and offers(tab) == ""
  expect text(tab, ".why-not") == because_of_the_hole
  for control in ["Gizaw lamp · 4", "Fill with thick", "Make it", "Hirut returns lamp"] {
    tab.click(control)
  }

  expect not tab.is_visible(because_of_the_hole)
}

test "a stove isn't offered while it's needed, and then keeps a promise to a busy household" {
  worn = open_game(stove_given_back()[..4])
  worn.click("Zemzem patch · 4")
  expect text(worn, "#year") == "1998" and worn.is_visible("Tsehay promised · 20")
  expect offers(worn) == "" and not worn.is_visible(because_of_the_hole)
  worn.close()

  tab = open_game(stove_given_back())
  expect text(tab, "#year, #counter") == "2000 | Zemzem’s sambusa stove"
  expect offers(tab)
    == "Hand it on to Tsehay | Needed until 2003. | These are busy times, and wear is doubled. | It should last, until 2003 at this pace, or 2005 at steady use."
  tab.click("Hand it on to Tsehay")
  expect tab.is_visible("Nobody is waiting on a promise.")
  let_time_pass(tab)
  expect text(tab, "#year, #counter, .years-lost")
    == "2003 | Tsehay’s iddir stove | 6 of 9 years lost: got by."
  while tab.is_visible("Let time pass") { let_time_pass(tab) }
  expect text(tab, "#year, .totals dd") == "2024 | 1 | 0 | 1 | 1 life"
}

// Semhar's tray is Almaz's keepsake from 2021.
test "a second-hand thing can be kept for good" {
  first = Need { household: :semhar, kind: :tray, from: 2018, until: 2021 }
  keepsake = Need { household: :almaz, kind: :tray, from: 2021, until: 2024, is_keepsake: true }
  tab = open_game(
    List.filled(8, Move.close_shop)
      + [:make(first, run_of(72, 12)), :close_shop, :close_shop, :hand_on(0, keepsake), :close_shop]
  )
  expect text(tab, "#year, .closing .shelf small") == "2024 | Almaz"
    and tab.is_visible("2024 · A letter from Almaz")
}

test "two offers fit a phone, and a double click takes just the one" {
  set_time_limit(5m)
  moves = lamp_given_back(74) + [:hand_on(2, loom_lamp), :close_shop, :close_shop]
  tab = open_game(moves)
  tab.resize(each(360, 1366), 800)
  expect not tab.overflows_horizontally(css("html"))
  tab.double_click("Hand it on to Dawit")
  wait(1s)
  expect tab.stored(:local, "drum") == save_of(moves + [:hand_on(2, study_lamp)])
}
