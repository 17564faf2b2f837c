import test_tabs { css }
import ../helpers { hinges, open_game, press_squares, run_of, text, tray }
import ../rules/households { Need }
import ../rules/workshop { Move }

with test_tabs

test "a tray that came three years late got by, and still leads to the roasting pan" {
  tab = open_game([:promise(tray), :close_shop, :make(tray, run_of(12, 12)), :close_shop])
  expect text(tab, "#year, #counter") == "2000 | Almaz’s coffee tray"
  for _ in 0..2 {
    expect tab.has_text(css(".speech"), "the four stools are borrowed")
    expect not tab.has_text(css(".speech"), "Six years of stairs")
    if tab.is_visible("Take it apart") { tab.click("Take it apart") }
  }

  tab.click("Households")
  expect text(tab, "#home-almaz h3")
    == "1994: the coffee tray got by | 2000: the roasting pan at your stall"
  expect tab.has_text(css("#home-almaz"), "the four stools are borrowed")
  expect not tab.has_text(css("#home-almaz"), "Six years of stairs")
}

test "hinges with holes for three years of nine got by, and those with one were seen through" {
  (first, ending, said) = each(
    (0, "got by", "one arm through the Singer"),
    (12, "seen through", "Thieves tried every shutter"),
  )
  made: List<Move> = [:make(hinges, run_of(first, 4))]
  tab = open_game(made + List.filled(3, :close_shop) + [:patch(0, [72, 73]), :close_shop])
  expect text(tab, "#year") == "2003" and tab.has_text(css(".speech"), said)
  tab.click("Households")
  expect text(tab, "#home-bekele h3")
    == "1994: the shutter hinges {ending} | 2003: the shop sign at your stall"
}

test "a keepsake that came late gets the smaller letter" {
  door = Need { household: :bekele, kind: :hinges, from: 2018, until: 2024, is_keepsake: true }
  late: List<Move> = [:promise(door), :close_shop, :close_shop, :make(door, [72, 73, 75, 76])]
  tab = open_game(List.filled(8, Move.close_shop) + late + [:close_shop])
  expect tab.is_visible("2024 · A letter from Bekele")
  expect tab.has_text(css(".news"), "I saved the half with your hinges on")
  expect not tab.has_text(css(".news"), "leading nowhere")
}
