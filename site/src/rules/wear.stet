// How fast an object wears, and what brings it back to the bench.
import ./drum { SquareId, are_neighbors }
import ./households { Circumstance, Need, circumstance }
import ./kinds { Kind }
import ./square { Square, Year, worn_through }

// Each riveted seam makes the whole object wear this much faster.
pub const percent_per_seam = 4

// The microns that one square of an object loses in a year.
pub fn yearly_loss(kind: Kind, slot: Size, seams: Size, circumstance: Circumstance) -> Size {
  require seams < drum.square_count
  claim (result == 0) == (circumstance == :away)

  // Each seam adds 4%, and busy years double it. Hard times make no difference.
  spec rate = if slot < kind.hard_slots { kind.hard_wear } else { kind.light_wear }
  claim if circumstance is :steady | :poor { result == rate * (100 + 4 * seams) / 100 }
  claim if circumstance == :busy { result == 2 * rate * (100 + 4 * seams) / 100 }

  steady = if slot < kind.hard_slots { kind.hard_wear } else { kind.light_wear }
  steady * (100 + seams * percent_per_seam) * circumstance.pace / 10_000
}

// So putting the thickest squares in the lowest slots puts them where the wear is hardest.
pub proof fn lower_slots_wear_no_less(
  kind: Kind,
  lower: Size,
  higher: Size,
  seams: Size,
  times: Circumstance,
) {
  require lower <= higher and seams < drum.square_count
  claim yearly_loss(kind, lower, seams, times) >= yearly_loss(kind, higher, seams, times)
}

// Where an object stands. One that's `worn` or `finished` is on the bench, and one that's `gone`
// has been taken apart, or else has left that owner for another.
pub type Status = in_use | kept | worn | finished | gone

pub fn Status.is_on_bench(self) -> Bool { self is :worn | :finished }

// What an owner does with an object that's in use, as `year` begins.
pub fn owners_choice(need: Need, year: Int, has_hole: Bool, circumstance: Circumstance) -> Status {
  // A hole brings a thing back for repair if it's still needed, and its owner can come and can pay.
  claim (result == :worn) == (has_hole and year < need.until and circumstance is :steady | :busy)
  claim (result is :finished | :kept) == (year >= need.until and circumstance != :away)
  claim if result is :finished | :kept { (result == :kept) == need.is_keepsake }

  // Nobody gives up a sound thing that they still need, or calls while they're out of the country.
  claim if (not has_hole and year < need.until) or circumstance == :away { result == :in_use }
  claim result != :gone

  if circumstance == :away { return :in_use }
  if year >= need.until {
    return if need.is_keepsake { :kept } else { :finished }
  }

  if has_hole and circumstance != :poor { :worn } else { :in_use }
}

// Puts squares in the order of an object's slots, so that the thickest take the hardest wear.
pub fn thickest_first(squares: [Square], chosen: [SquareId]) -> List<SquareId> {
  require squares.size == drum.square_count
  claim is_permutation(result, chosen)
  claim every later, id in result {
    every earlier in 0..later { squares[result[earlier]].thickness >= squares[id].thickness }
  }

  chosen.sorted_by(id => (-squares[id].thickness, id))
}

// A square in an object, or one that's chalked for it.
pub data Part { id: SquareId, slot: Size, thickness: Int }

// How many years it takes to wear the first hole in these parts, if every year is like `times`.
pub fn years_to_first_hole(kind: Kind, parts: [Part], seams: Size, times: Circumstance) -> Size? {
  require times != :away
  claim (result is none) == parts.is_empty()
  claim if result is some(years) {
    (any part in parts {
      part.thickness - years * yearly_loss(kind, part.slot, seams, times) <= 300
    })
      and every part in parts {
        every fewer in 0..years {
          part.thickness - fewer * yearly_loss(kind, part.slot, seams, times) > 300
        }
      }
  }

  parts
    .map(
      part => Size(
        max(0, part.thickness - worn_through).ceil_div(yearly_loss(kind, part.slot, seams, times))
      )
    )
    .min()
}

// What a square loses in so many years of use from `from`, as they really turn out for its owner.
pub spec fn real_loss(need: Need, slot: Size, seams: Size, from: Year, years: Size) -> Int {
  require seams < drum.square_count

  if years == 0 { return 0 }
  real_loss(need, slot, seams, from, years - 1)
    + yearly_loss(need.kind, slot, seams, circumstance(need.household, from + years - 1))
}

// The lower bound holds because no household that's ever busy ever leaves the country.
pub proof fn real_loss_is_between_paces(
  need: Need,
  slot: Size,
  seams: Size,
  from: Year,
  years: Size,
) {
  require seams < drum.square_count and circumstance(need.household, from) == :busy
  claim years * yearly_loss(need.kind, slot, seams, :steady)
    <= real_loss(need, slot, seams, from, years)
    <= years * yearly_loss(need.kind, slot, seams, :busy)

  if years > 0 {
    real_loss_is_between_paces(need, slot, seams, from, years - 1)
  }
}

// Neighbors are still one piece of metal if they've been everywhere together.
pub fn are_joined(squares: [Square], a: SquareId, b: SquareId) -> Bool {
  require squares.size == drum.square_count

  are_neighbors(a, b) and journey(squares[a]) == journey(squares[b])
}

fn journey(square: Square) -> List<(Int, Size?, Bool)> {
  square.history.map(step => (step.year, step.place.object(), step.place == :waste))
}

// The number of separate pieces of metal that these squares come in.
pub fn count_pieces(squares: [Square], chosen: [SquareId]) -> Size {
  require squares.size == drum.square_count
  claim result <= chosen.size

  var left = chosen.list(), pieces: Size = 0
  while left.pop() is some(first) {
    invariant pieces + left.size <= chosen.size

    pieces += 1
    var edge: List<SquareId> = [first]
    while edge.pop() is some(id) {
      decreases 2 * left.size + edge.size + 1

      spec unvisited = left.size + edge.size
      prove left.count(other => are_joined(squares, id, other))
          + left.count(other => not are_joined(squares, id, other))
        == left.size
      edge.append(left.filter(other => are_joined(squares, id, other)))
      left.retain(other => not are_joined(squares, id, other))
      prove left.size + edge.size == unvisited
    }
  }

  pieces
}
