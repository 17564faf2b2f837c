import test_tabs { css }
import ../helpers { can, hinges, open_game, run_of, text, tray }
import ../rules/households { Need }
import ../rules/workshop { Move }

with test_tabs

test "a tray that came three years late got by, and still leads to the roasting pan" {
  tab = open_game([:promise(tray), :close_shop, :make(tray, run_of(12, 12)), :close_shop])
  expect text(tab, "#year, #counter") == "2000 | Almaz’s coffee tray"
  for _ in 0..2 {
    expect text(tab, ".years-lost") == "3 of 6 years lost: got by."
    expect tab.has_text(css(".speech"), "the four stools are borrowed")
    expect not tab.has_text(css(".speech"), "Six years of stairs")
    if tab.is_visible("Take it apart") { tab.click("Take it apart") }
  }

  tab.click("Households")
  expect text(tab, "#home-almaz h3")
    == "1994: the coffee tray got by | 2000: the roasting pan at your stall"
  expect tab.has_text(css("#home-almaz"), "the four stools are borrowed")
  expect not tab.has_text(css("#home-almaz"), "Six years of stairs")
}

test "hinges with holes for three years of nine got by, and those with one were seen through" {
  (first, lost, ending, said) = each(
    (0, 3, "got by", "one arm through the Singer"),
    (12, 1, "seen through", "Thieves tried every shutter"),
  )
  made: List<Move> = [:make(hinges, run_of(first, 4))]
  tab = open_game(made + List.filled(3, :close_shop) + [:patch(0, [72, 73]), :close_shop])
  expect text(tab, "#year") == "2003" and tab.has_text(css(".speech"), said)
  expect text(tab, ".years-lost") == "{lost} of 9 years lost: {ending}."
  tab.click("Households")
  expect text(tab, "#home-bekele h3")
    == "1994: the shutter hinges {ending} | 2003: the shop sign at your stall"
}

test "a keepsake that came late gets the smaller letter" {
  door = Need { household: :bekele, kind: :hinges, from: 2018, until: 2024, is_keepsake: true }
  late: List<Move> = [:promise(door), :close_shop, :close_shop, :make(door, [72, 73, 75, 76])]
  tab = open_game(List.filled(8, Move.close_shop) + late + [:close_shop])
  expect tab.is_visible("2024 · A letter from Bekele")
  expect tab.has_text(css(".news"), "I saved the half with your hinges on")
  expect not tab.has_text(css(".news"), "leading nowhere")
}

test "the counter and Households count the years lost so far, and the chapter strikes them out" {
  tab = open_game([:promise(tray), :close_shop])
  expect text(tab, "#counter, .years-lost") == "Almaz’s coffee tray | 3 of 6 years lost so far."
  tab.click("Hirut tray · 12")
  expect text(tab, ".years-lost") == "0 of 3 years lost so far."
  tab.click("Households")
  expect text(tab, "#home-almaz .years li")
    == "1994 lost | 1995 lost | 1996 lost | 1997 | 1998 | 1999"
  expect text(tab, "#home-almaz s") == "1994 | 1995 | 1996"
  expect text(tab, "#home-almaz .to-come") == "1998 | 1999"
  expect text(tab, "#home-almaz .years-lost") == "3 of 6 years lost so far"
  expect text(tab, "#home-dawit .years-lost") == "3 of 3 years lost"
}

test "a promised caller comes in hard times" {
  chest = Need { household: :dawit, kind: :trunk, from: 2009, until: 2015 }
  tab = open_game(List.filled(5, Move.close_shop) + [:promise(chest), :close_shop])
  expect text(tab, "#year, #counter, .years-lost")
    == "2012 | Dawit’s tool chest | 3 of 6 years lost so far."
  expect tab.has_text(css(".speech"), "a delay of 3 years")
}

test "the closing screen counts the three endings, and the promises" {
  (others, broken) = each((List<Move>(), 0), ([:promise(hinges), :promise(can)], 2))
  late: List<Move> = [:promise(tray), :close_shop, :make(tray, run_of(12, 12))]
  tab = open_game(others + late + List.filled(10, :close_shop))
  expect text(tab, ".endings dt") == "Orders seen through | Got by | Went without"
  expect text(tab, ".endings dd") == "0 of 35 | 1 of 35 | 34 of 35"
  expect text(tab, ".totals dt").starts_with("Promises kept | Promises broken")
  expect text(tab, ".totals dd") == "1 | {broken} | 1 | 1 life"
  expect tab.is_visible("Nobody is waiting on a promise.")
}
