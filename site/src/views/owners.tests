// Whom the biography and the counter name, once a thing has been in several hands.
import test_tabs { BrowserTab, css }
import ../helpers {
  iddir_stove, lamp_given_back, loom_lamp, open_game, press_squares, save_of, stove_given_back,
  study_lamp, text,
}
import ../rules/biography { Relative }
import ../rules/owners { Spell, by_object, second_hand_game, tangled_seeds, watch }
import ../rules/workshop { Move }
import ../story/words
import ../rules/drum

with test_tabs

// In 2003 Gizaw gives back the lamp that was Hirut's.
fn lamp_given_back_twice() -> List<Move> {
  lamp_given_back(74) + [:hand_on(2, loom_lamp), :close_shop, :close_shop]
}

fn story_of(tab: BrowserTab, square: Str) -> List<Text> {
  tab.click("Biography")
  press_squares(tab, square)
  tab.texts(css(".subject h2, .subject li"))
}

test "a lamp that had two owners is one thing in its metal's past, under both names" {
  tab = open_game(lamp_given_back_twice())
  for control in ["Take it apart", "Dawit lamp · 4"] { tab.click(control) }
  press_squares(tab, "Lid 3, Lid 4, Lid 5, Lid 6")
  both = "Hirut’s homework lamp, then Gizaw’s loom lamp"
  expect text(tab, ".shelf span") == "{both}, 4 squares"
  expect text(tab, ".shelf small") == "Hirut, Gizaw"
  tab.click("Make it")
  expect story_of(tab, "Lid 3") == [
    "Lid 3: 2 lives",
    "Hirut’s homework lamp 1994 to 1997 Gizaw’s loom lamp 1997 to 2003",
    "Dawit’s study lamp since 2003",
  ]
  tab.click("Dawit’s study lamp since 2003")
  expect text(tab, ".subject h3, .subject li") == "Its metal was once | {both} 4 squares"
}

test "a lamp that's picked under its first name is told under its last, with what it became" {
  tab = open_game(lamp_given_back_twice())
  for control in ["Take it apart", "Dawit lamp · 4"] { tab.click(control) }
  press_squares(tab, "Lid 4, Lid 5, Lid 6, A1")
  for control in ["Make it", "Biography"] { tab.click(control) }
  tab.press_in("Hirut’s homework lamp, 1994", "enter")
  expect text(tab, ".subject h2") == "Gizaw’s loom lamp"
  expect tab.count(css(".square[aria-pressed=true]")) == 4
  expect tab.texts(css(".subject .events")).last()
    == "Gizaw’s loom lamp: Second-hand 1997 · given back 2003 · taken apart 2003"
  expect text(tab, ".subject h3, .subject li") == "It went on to be | Dawit’s study lamp 3 squares"
}

test "a hole had all three of a lamp's owners, and its patch only the last" {
  tab = open_game(lamp_given_back_twice() + [:hand_on(2, study_lamp), :close_shop, :patch(2, [84])])
  expect story_of(tab, "Lid 3") == [
    "Lid 3: 1 life",
    "Hirut’s homework lamp 1994 to 1997 Gizaw’s loom lamp 1997 to 2003 Dawit’s study lamp 2003 to 2004",
  ]
  expect story_of(tab, "Base 1") == ["Base 1: 1 life", "Dawit’s study lamp since 2004"]
}

test "a square that was cut out of a stove was never with its next owner" {
  tab = open_game(stove_given_back() + [:hand_on(0, iddir_stove)])
  expect story_of(tab, "A2") == ["A2: 1 life", "Zemzem’s sambusa stove 1994 to 1998"]
  expect story_of(tab, "Lid 1")
    == ["Lid 1: 1 life", "Zemzem’s sambusa stove 1998 to 2000 Tsehay’s iddir stove since 2000"]
}

fn line_for(spell: Spell) -> Text {
  years = if spell.until is some(until) { "{spell.from} to {until}" } else { "since {spell.from}" }
  "{words.object_name(spell.need)} {years}"
}

fn entries(things: [Relative], gap: Str) -> List<Text> {
  things.map(thing => {
    "{thing.owners.map(words.object_name).join(", then ")}{gap}{words.squares(thing.squares)}"
  })
}

test "in careless games, each square's story has the owners and years that an onlooker saw" {
  set_time_limit(5m)
  turns = second_hand_game(tangled_seeds[each(0..tangled_seeds.size)])
  tab = open_game(turns.map(turn => turn.move))
  tab.click("Biography")
  for square, story in watch(turns).group_by(spell => spell.square) {
    press_squares(tab, drum.name_of(square))
    expect tab.texts(css(".subject li"))
      == story.group_by(spell => spell.object).map((_, life) => life.map(line_for).join(" "))
  }
}

test "in careless games, each thing's past and future name those who had the shared squares" {
  set_time_limit(5m)
  turns = second_hand_game(tangled_seeds[each(0..tangled_seeds.size)])
  spells = watch(turns)
  tab = open_game(turns.map(turn => turn.move))
  tab.click("Biography")
  for object, same in spells.group_by(spell => spell.object) {
    tab.press_in("{words.object_name(same[0].need)}, {same[0].from}", "enter")
    (before, since) = owners.before_and_since(spells, object)
    expect tab.texts(css("[aria-label='Its metal was once'] li")) == entries(before, " ")
    expect tab.texts(css("[aria-label='It went on to be'] li")) == entries(since, " ")
  }
}

test "in careless games, the counter names those who had the chalked squares" {
  set_time_limit(5m)
  turns = second_hand_game(tangled_seeds[each(0..tangled_seeds.size)])
  moves = turns.map(turn => turn.move)
  tab = open_game([])
  for at, move in moves {
    :make(_, chalked) = move else continue
    spells = watch(turns[..at])
    past = by_object(spells.filter(spell => chalked.has(spell.square)))
    if past.all(thing => turns[at].before.tenure_of(thing.object).handover is none) { continue }

    // Undo brings up that move's caller, with their chalk.
    tab.store(:local, "drum", save_of(moves[..at + 1]))
    tab.click("Undo")
    expect tab.texts(css(".shelf span")) == entries(past, ", ")
  }
}
