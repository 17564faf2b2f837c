// The layout of the biography. Time runs from left to right, each household has a lane, and each
// square is a thread that leaves the drum and passes through every object that it has been in.
import ../rules/biography
import ../rules/drum { SquareId }
import ../rules/households { Household }
import ../rules/ledger { Ledger, Tenure }
import ../rules/square { first_year }

pub const width = 1000.0
pub const height = 730.0
pub const pitch = 2.0
pub const stock_top = 34.0
pub const waste_top = 630.0
pub const drum_top = 250.0
pub const drum_right = 84.0
pub const present = 925.0

const beginning = 140.0
const lanes_top = 92.0
const lane_height = 59.0
const heap_pitch = 0.55

// The chart always ends with the current year, so it's roomy at first and fills up later.
pub fn x_of(ledger: Ledger, year: F64) -> F64 {
  beginning + (present - beginning) * (year - F64(first_year)) / F64(ledger.year + 1 - first_year)
}

pub fn lane_middle(household: Household) -> F64 {
  lanes_top + (F64(Int(household)) + 0.5) * lane_height
}

// A level length of thread, or the top edge of a band of them.
pub data Run { left: F64, right: F64, y: F64 }

// An object has a band with each of its owners. It stops short of its years at each end, to leave
// room for its threads to turn.
pub fn band(ledger: Ledger, tenure: Tenure) -> Run {
  start = F64(tenure.start_year())
  end = tenure.year_gone().map(year => F64(year))
  margin = min(0.65, 0.3 * ((end else F64(ledger.year + 1)) - start))
  Run {
    left: x_of(ledger, start + margin),
    right: end.map(year => x_of(ledger, year - margin)) else present,
    y: lane_middle(tenure.need.household) - F64(tenure.need.kind.size) * pitch / 2.0,
  }
}

// A square's thread has a run on the drum, one for each owner in each life, one for each wait in
// stock before a life, and one in stock or waste if it's there now.
pub fn runs(ledger: Ledger, id: SquareId) -> List<Run> {
  var found: List<Run> = [
    Run { left: 8.0, right: drum_right, y: drum_top + (F64(rank_on_drum(id)) + 0.5) * pitch },
  ]
  var free_since = first_year
  for life in biography.lives_of(ledger, id) {
    if free_since < life.from { found.push(waiting_run(ledger, id, free_since, life.from)) }
    if life.exit is some(step) { free_since = step.year }
    for tenure in biography.tenures_of(ledger, life.object) {
      if life.time_with(tenure) is none { continue }
      whole = band(ledger, tenure)
      found.push(Run {
        left: max(whole.left, x_of(ledger, F64(life.from) + 0.3)),
        right: min(
          whole.right,
          life.exit.map(step => x_of(ledger, F64(step.year) - 0.3)) else present,
        ),
        y: whole.y + (F64(life.part.slot) + 0.5) * pitch,
      })
    }
  }

  if resting_run(ledger, id) is some(run) { found.push(run) }
  found
}

// From top to bottom, the drum is its lid, its wall and its base.
fn rank_on_drum(id: SquareId) -> Int {
  match drum.zone_of(id) {
    :lid => id - drum.wall_squares
    :hoop | :wall | :rust => id + drum.squares_in_an_end
    :base => id
  }
}

fn waiting_run(ledger: Ledger, id: SquareId, from: Int, until: Int) -> Run {
  Run {
    left: x_of(ledger, F64(from) + 0.4),
    right: x_of(ledger, F64(until) - 0.4),
    y: stock_top + F64(rank_on_drum(id)) * heap_pitch,
  }
}

// Stock and waste are each heaped up in the order that they arrived.
fn resting_run(ledger: Ledger, id: SquareId) -> Run? {
  place = ledger.squares[id].place
  if place is :inside(_, _) { return none }
  earlier = drum.all_squares.count(other => {
    ledger.squares[other].place == place
      and (arrival(ledger, other), rank_on_drum(other)) < (arrival(ledger, id), rank_on_drum(id))
  })

  top = if place == :stock { stock_top } else { waste_top }
  Run {
    left: x_of(ledger, F64(arrival(ledger, id)) + 0.7),
    right: present,
    y: top + F64(earlier) * heap_pitch,
  }
}

fn arrival(ledger: Ledger, id: SquareId) -> Int {
  history = ledger.squares[id].history
  history[history.size - 1].year
}

// An SVG path that joins these runs with curves.
pub fn path(thread: [Run]) -> Text {
  var drawn = ""
  for at, run in thread {
    start = point(run.left, run.y)
    if thread.get(at - 1) is some(previous) {
      middle = (previous.right + run.left) / 2.0
      drawn.add("C{point(middle, previous.y)} {point(middle, run.y)} {start}")
    } else {
      drawn.add("M{start}")
    }

    drawn.add("H{run.right.to_fixed(1)}")
  }

  drawn
}

fn point(x: F64, y: F64) -> Text { "{x.to_fixed(1)},{y.to_fixed(1)}" }
