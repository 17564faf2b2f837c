// The drum laid flat, with each square where it has always belonged.
import browser
import ../rules/chalk { Stroke }
import ../rules/drum { Cell, SquareId, cell_of }
import ../rules/ledger { Ledger }
import ../story/words

pub const side = 40

const left = -28
const top = -24
const width = 528
const height = 484

// The stroke that's being dragged. The page shows one sheet at a time, and a drag never outlasts
// its sheet. It counts only if it ends in `finish`, and every other way to end is a `give_up`.
pub var drag: Stroke? = none

fn give_up() { @drag = none }

// `on.stroke` gets each finished stroke. A click or a key press is a stroke over one square.
pub view Sheet(ledger: Ledger, marked: [SquareId], tile: view(SquareId), on.stroke: Stroke) {
  var cursor: SquareId = 0

  fn stretch(event: PointerEvent) {
    begun = @drag else return
    corner = cell_under(event) else return
    if corner != begun.corner { @drag = Stroke { ..begun, corner } }
  }

  fn finish() {
    finished = copy @drag else return
    @drag = none
    on.stroke(finished)
  }

  task give_up_when_gone {
    on_exit(() => give_up())
    await until false
  }

  // A pointer that moves with no button down, anywhere on the page, was let go unheard.
  task notice_missed_release {
    run while @drag is not none

    document.on_pointermove(moved => if moved.buttons == 0 { give_up() })
    await until false
  }

  fn move_cursor(from: SquareId, across: Int, down: Int) {
    @cursor = next_square(from, across, down)
    Window.focus("square-{@cursor}")
  }

  <svg
    class="sheet"
    viewBox="{left} {top} {width} {height}"
    role="group"
    aria-label="The drum, laid flat"
    on.pointermove={stretch(event)}
    on.pointerup={finish()}
    on.pointercancel={give_up()}
    on.lostpointercapture={give_up()}
    on.keydown.escape={give_up()}
  >
    <Margins/>
    for id in drum.all_squares {
      cell = cell_of(id)
      tap = Stroke { start: id, corner: cell }
      <g
        id="square-{id}"
        class="square"
        transform="translate({cell.column * side} {cell.row * side})"
        role="button"
        aria-label={words.describe_square(ledger, id)}
        aria-pressed={marked.has(id)}
        data-tip={words.describe_square(ledger, id)}
        tabindex={if id == @cursor { 0 } else { -1 }}
        on.pointerdown={if event.button == 0 { @drag = tap }}
        // With this handler, the square follows the pointer beyond its own edges.
        on.pointermove={}
        // Once the keys or another window have taken the focus, Escape might not be heard.
        on.blur={if @drag?.start == id { give_up() }}
        // A screen reader can click without a pointer.
        on.click={if event.click_count == 0 { on.stroke(tap) }}
        on.keydown.enter={on.stroke(tap)}
        on.keydown.space.prevent={on.stroke(tap)}
        on.keydown.left.prevent={move_cursor(id, -1, 0)}
        on.keydown.right.prevent={move_cursor(id, 1, 0)}
        on.keydown.up.prevent={move_cursor(id, 0, -1)}
        on.keydown.down.prevent={move_cursor(id, 0, 1)}
      >
        tile(id)
        <rect class="frame" x="2.5" y="2.5" width={side - 5} height={side - 5} rx="2"/>
      </g>
    }
  </svg>
}

view Margins() {
  <g class="margins" aria-hidden="true">
    for column in 0..drum.wall_columns {
      <text x={column * side + side / 2} y="-8">{drum.column_letter(column)}</text>
    }
    for row in 0..drum.wall_rows { <text x="-13" y={row * side + 24}>"{row + 1}"</text> }
    for corner in [drum.lid_corner, drum.base_corner] key corner.column {
      <circle cx={(corner.column + 2) * side} cy={(corner.row + 2) * side} r="94"/>
    }
    <text x="200" y="364">"← Lid"</text>
    <text x="276" y="364">"Base →"</text>
  </g>
}

fn cell_under(event: PointerEvent) -> Cell? {
  scale = F64(width) / event.width
  column = try ((event.x * scale + F64(left)) / F64(side)).floor().to_int()
  row = try ((event.y * scale + F64(top)) / F64(side)).floor().to_int()
  Cell { column, row }
}

// The next square in a direction, even across a gap. At an edge, it's the same one.
fn next_square(from: SquareId, across: Int, down: Int) -> SquareId {
  start = cell_of(from)
  for steps in 1..drum.wall_columns {
    cell = Cell { column: start.column + across * steps, row: start.row + down * steps }
    if drum.square_at(cell) is some(id) { return id }
  }

  from
}
