// An onlooker, who notes after every move whose each square is. They never read a square's history,
// or an object's tenures.
import ./biography { Holding, Relative }
import ./careless { Turn, careless_game }
import ./drum { SquareId }
import ./households { Need }
import ./square { ObjectId }

// The time that one square spent with one owner.
pub data Spell { square: SquareId, object: ObjectId, need: Need, from: Int, until: Int? = none }

pub fn watch(turns: [Turn]) -> List<Spell> {
  var spells = List<Spell>(), owners = List<Need>()
  for turn in turns {
    if turn.move is :make(need, _) { owners.push(need) }
    if turn.move is :hand_on(object, need) { owners[object] = need }
    for edit spell in spells {
      is_still_theirs =
        turn.after.squares[spell.square].is_in(spell.object) and owners[spell.object] == spell.need
      if spell.until is none and not is_still_theirs { spell.until = turn.before.year }
    }

    held = Set.of(spells.filter(spell => spell.until is none).map(spell => spell.square))
    for square in drum.all_squares.filter(id => not held.has(id)) {
      object = turn.after.squares[square].place.object() else continue
      spells.push(Spell { square, object, need: owners[object], from: turn.before.year })
    }
  }

  spells
}

// Each object in these spells, with whoever had it during them.
pub fn by_object(spells: [Spell]) -> List<Relative> {
  spells
    .group_by(spell => spell.object)
    .map((object, same) => Relative {
      object,
      owners: Set.of(same.sorted_by(spell => spell.from).map(spell => spell.need)).keys(),
      squares: Set.of(same.map(spell => spell.square)).size,
    })
    .sorted_by(shared => shared.object)
}

// What an object's squares were before they went into it, and what they've been since.
pub fn before_and_since(spells: [Spell], object: ObjectId) -> (List<Relative>, List<Relative>) {
  var before = List<Spell>(), since = List<Spell>()
  for _, story in spells.group_by(spell => spell.square) {
    at = story.find_where(spell => spell.object == object) else continue
    before.extend(story[..at])
    since.extend(story[at..].filter(spell => spell.object != object))
  }

  (by_object(before), by_object(since))
}

pub fn second_hand_game(seed: Int) -> List<Turn> {
  careless_game(seed, may_promise: true, may_hand_on: true)
}

// These were searched for, since it's rare for a list to leave out one of a thing's owners.
pub const tangled_seeds: List<Int> = [15, 30]

test "in the tangled games, some of a thing's squares had only some of its owners" {
  spells = watch(second_hand_game(tangled_seeds[each(0..tangled_seeds.size)]))
  things = by_object(spells)
  lists = things.map(thing => before_and_since(spells, thing.object))
  expect lists.any(pair => pair.0.any(shared => shared.owners != things[shared.object].owners))
  expect lists.any(pair => pair.1.any(shared => shared.owners != things[shared.object].owners))
}

test "in 20 careless games, the biography's owners and years are the onlooker's" {
  set_time_limit(120s)
  turns = second_hand_game(each(0..20))
  (ledger, spells) = (turns[turns.size - 1].after, watch(turns))
  for id in drum.all_squares {
    expect biography.lives_of(ledger, id).flat_map(life => biography.holdings(ledger, life))
      == spells
        .filter(spell => spell.square == id)
        .map(spell => Holding { need: spell.need, from: spell.from, until: spell.until })
  }

  for object in 0..ledger.objects.size {
    expect (biography.ancestors(ledger, object), biography.descendants(ledger, object))
      == before_and_since(spells, object)
  }
}
