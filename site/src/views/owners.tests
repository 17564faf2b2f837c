// Whom the biography and the counter name, once a thing has been in several hands.
import test_tabs { BrowserTab, css }
import ../helpers {
  iddir_stove, lamp_given_back, loom_lamp, open_game, press_squares, stove_given_back, study_lamp,
  text,
}
import ../rules/workshop { Move }

with test_tabs

// In 2003 Gizaw gives back the lamp that was Hirut's.
fn lamp_given_back_twice() -> List<Move> {
  lamp_given_back(74) + [:hand_on(2, loom_lamp), :close_shop, :close_shop]
}

fn story_of(tab: BrowserTab, square: Str) -> List<Text> {
  tab.click("Biography")
  press_squares(tab, square)
  tab.texts(css(".subject h2, .subject li"))
}

test "a lamp that had two owners is one thing in its metal's past, under both names" {
  tab = open_game(lamp_given_back_twice())
  for control in ["Take it apart", "Dawit lamp · 4"] { tab.click(control) }
  press_squares(tab, "Lid 3, Lid 4, Lid 5, Lid 6")
  both = "Hirut’s homework lamp, then Gizaw’s loom lamp"
  expect text(tab, ".shelf span") == "{both}, 4 squares"
  expect text(tab, ".shelf small") == "Hirut, Gizaw"
  tab.click("Make it")
  expect story_of(tab, "Lid 3") == [
    "Lid 3: 2 lives",
    "Hirut’s homework lamp 1994 to 1997 Gizaw’s loom lamp 1997 to 2003",
    "Dawit’s study lamp since 2003",
  ]
  tab.click("Dawit’s study lamp since 2003")
  expect text(tab, ".subject h3, .subject li") == "Its metal was once | {both} 4 squares"
}

test "a hole had all three of a lamp's owners, and its patch only the last" {
  tab = open_game(lamp_given_back_twice() + [:hand_on(2, study_lamp), :close_shop, :patch(2, [84])])
  expect story_of(tab, "Lid 3") == [
    "Lid 3: 1 life",
    "Hirut’s homework lamp 1994 to 1997 Gizaw’s loom lamp 1997 to 2003 Dawit’s study lamp 2003 to 2004",
  ]
  expect story_of(tab, "Base 1") == ["Base 1: 1 life", "Dawit’s study lamp since 2004"]
}

test "a square that was cut out of a stove was never with its next owner" {
  tab = open_game(stove_given_back() + [:hand_on(0, iddir_stove)])
  expect story_of(tab, "A2") == ["A2: 1 life", "Zemzem’s sambusa stove 1994 to 1998"]
  expect story_of(tab, "Lid 1")
    == ["Lid 1: 1 life", "Zemzem’s sambusa stove 1998 to 2000 Tsehay’s iddir stove since 2000"]
}
