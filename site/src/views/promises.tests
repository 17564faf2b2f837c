import test_tabs { css, wait }
import ../helpers { can, hinges, lamp, open_game, plane, run_of, sign, stove, text, tray, trunk }
import ../rules/workshop { Move }

with test_tabs

const three_orders = "Almaz’s coffee tray 12 squares, until 2000 | Bekele’s shutter hinges 4 squares, until 2003 | Tolosa’s watering can 15 squares, until 2003"

test "the order book holds three, making one frees its place, and Undo puts it back" {
  tab = open_game([])
  expect tab.is_visible("Nobody is waiting on a promise.")
  for caller in ["Almaz tray · 12", "Bekele hinges · 4", "Tolosa can · 15"] {
    tab.click(caller)
    tab.click("Promise it")
    expect tab.is_disabled("Promise it") and text(tab, ".why-not") == "It’s in the order book."
  }

  expect text(tab, "span.stock") == "96 in stock" and text(tab, ".promises li") == three_orders
  tab.click("Tsehay stove · 20")
  expect tab.is_disabled("Promise it") and text(tab, ".why-not") == "The order book is full."
  for control in ["Bekele promised · 4", "Fill with thin", "Make it", "Tsehay stove · 20"] {
    tab.click(control)
  }

  expect tab.is_enabled("Promise it") and tab.count(css(".why-not")) == 0
  tab.click("Undo")
  tab.reload()
  expect text(tab, ".promises li") == three_orders
}

test "the counter warns that time won't stop for a promise, and takes one that it won't stop for" {
  warning = "Time won’t stop for a promise."
  tab = open_game([])
  expect tab.has_text(css(".promising"), warning)
  tab.click("Dawit plane · 3")
  expect tab.has_text(css(".promising"), warning)
  tab.click("Promise it")
  expect text(tab, ".promises li b") == "Dawit’s toy plane" and not tab.is_visible(warning)
}

test "the counter says what's due back in time, and a promise needs no stock" {
  tab = open_game([
    :make(plane, run_of(0, 3)),
    :make(lamp, run_of(3, 4)),
    :make(sign, run_of(7, 10)),
    :make(trunk, run_of(17, 18)),
    :make(tray, run_of(35, 12)),
  ])
  tab.click("Tsehay stove · 20")
  expect text(tab, ".due-back") == "47 squares are due back in time."
  tab.click("Zemzem stove · 20")
  expect text(tab, ".due-back") == "35 squares are due back in time."
  for control in [
    "Fill with thin", "Make it", "Tolosa can · 15", "Fill with thin", "Make it",
    "Tsehay stove · 20",
  ] {
    tab.click(control)
  }

  expect text(tab, ".shortfall") == "You’re 6 squares short."
  tab.click("Promise it")
  expect text(tab, ".promises li") == "Tsehay’s iddir stove 20 squares, until 2003"
}

test "a worn can is promised once it's taken apart" {
  tab = open_game([:make(can, run_of(0, 12) + run_of(64, 3)), :close_shop, :close_shop])
  tab.click("Tolosa patch · 3")
  expect text(tab, "#year") == "2000" and tab.is_disabled("Promise it")
  expect text(tab, ".why-not") == "The worn one must be taken apart first."
  tab.click("Take it apart")
  tab.click("Promise it")
  expect text(tab, ".promises li") == "Tolosa’s watering can 15 squares, until 2003"
}

test "hinges that are needed only until next year can't be promised, before or after they're taken apart" {
  tab = open_game([:make(hinges, run_of(0, 4)), :close_shop, :close_shop, :close_shop])
  expect text(tab, "#year, .why-not") == "2002 | It’s too late: the need ends next year."
  tab.click("Take it apart")
  expect text(tab, ".why-not") == "It’s too late: the need ends next year."
  expect tab.is_disabled("Promise it")
}

test "the order book says who's abroad" {
  tab = open_game([
    :promise(trunk),
    :make(stove, run_of(12, 10) + run_of(24, 10)),
    :close_shop,
    :close_shop,
  ])
  expect text(tab, "#year, .caller") == "1998 | Zemzem patch · 4"
  expect text(tab, ".promises li") == "Semhar’s wedding trunk 18 squares, until 1999 · abroad"
}

test "a promise is marked in Households while it waits, and talked of once it's broken" {
  tab = open_game([:promise(tray)])
  expect tab.has_text(css(".speech"), "two cups at a time")
  for control in ["Let time pass", "Send them away"] { tab.click(control) }
  expect text(tab, ".speech").starts_with("“It’s been 3 years, you know.")
  tab.click("Households")
  expect text(tab, "#home-almaz h3") == "1994: the coffee tray promised"
  wait(1s)
  for control in ["Workshop", "Let time pass", "Send them away"] { tab.click(control) }
  expect text(tab, "#year, #counter") == "2000 | Almaz’s bus-stop lamp"
  expect tab.count(css(".promises li")) == 0
  mentions = tab.texts(css(".news li")).filter(item => item.contains("promised"))
  expect mentions.size == 1 and mentions[0].starts_with("2000 · Almaz went without")
  expect mentions[0].ends_with(
    "given up the round. You promised the coffee tray in 1994, and the market hasn’t forgotten."
  )
  tab.click("Households")
  expect text(tab, "#home-almaz h3").starts_with("1994: the coffee tray went without")
}

test "a promise that was kept isn't held against you when the thing is lost later" {
  kept: List<Move> = [:promise(hinges), :make(hinges, run_of(64, 4))]
  tab = open_game(kept + List.filled(3, :close_shop))
  expect tab.is_visible("2003 · Bekele went without") and not tab.has_text(css(".news"), "promised")
}

test "a promise that runs out abroad is broken in a year when time doesn't stop" {
  tab = open_game([:promise(trunk), :close_shop, :close_shop])
  expect text(tab, "#year") == "2000" and tab.is_visible("1999 · Semhar went without")
  expect tab.has_text(css(".news"), "You promised the wedding trunk in 1994")
}
