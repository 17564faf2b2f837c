// Whom "Send them away?" names.
import test_tabs { BrowserTab, css, wait }
import ../helpers { open_game, plane, stove_given_back, text, tray }

with test_tabs

const do_without = "Whoever leaves now will have to do without."

fn question(tab: BrowserTab) -> Text {
  tab.click("Let time pass")
  text(tab, "dialog p")
}

fn make_for(tab: BrowserTab, caller: Str) {
  for control in [caller, "Fill with thick", "Make it"] { tab.click(control) }
}

test "it warns of a promise just before it would be broken, even if nobody else is waiting" {
  tab = open_game([:promise(tray), :promise(plane)])
  expect question(tab)
    == "Still waiting: Zemzem, Bekele, Tolosa, Hirut, Semhar, Gizaw, Tsehay. {do_without} Your promise to Dawit would be broken."
  tab.click("Send them away")
  wait(1s)
  for caller in ["Hirut tray · 12", "Gizaw lorry · 6"] { make_for(tab, caller) }
  expect text(tab, "#year, span.stock") == "1997 | 78 in stock"
  expect question(tab) == "Your promise to Almaz would be broken."
  tab.click("Keep working")
  make_for(tab, "Almaz promised · 12")
  expect question(tab) == "" and text(tab, "#year") == "2000"
}

test "it warns of a promise that handing on would keep" {
  tab = open_game(stove_given_back())
  expect question(tab)
    == "Still waiting: Almaz, Zemzem. {do_without} Your promise to Tsehay would be broken."
  for control in ["Keep working", "Hand it on to Tsehay"] { tab.click(control) }
  expect question(tab) == "Still waiting: Almaz, Zemzem. {do_without}"
}
