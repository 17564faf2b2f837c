// What's drawn in each square of a sheet.
import ../art/paint
import ../art/shapes
import ../rules/drum { Cell, SquareId }
import ../rules/kinds { Kind }
import ../rules/ledger { Ledger }
import ../rules/square { Square }
import ../rules/wear
import ../story/people
import ./sheet { side }
import ../story/words

// Stock is drawn as metal. Any other square is a gap that shows where its metal has gone.
pub view BenchTile(ledger: Ledger, id: SquareId, is_lit: Bool) {
  live square = ledger.squares[id]
  live edge = cut_edge(ledger, id)

  <rect width={side} height={side} fill="transparent"/>
  match @square.place {
    :stock => <Metal id={id} square={@square} edge={@edge}/>
    :inside(object, _) => {
      need = ledger.tenure_of(object).need
      <Lent kind={need.kind} hue={people.of(need.household).hue} edge={@edge} is_lit={is_lit}/>
      if @square.is_worn_through() { <Hole/> }
    }
    :waste => <Crumbs/>
  }
}

view Lent(kind: Kind, hue: Int, edge: Str, is_lit: Bool) {
  <g class="lent" class.lit={is_lit}>
    <path d={edge} fill="hsl({hue} 40% 50% / 0.22)"/>
    <path
      d={shapes.shape_of(kind).outline}
      transform="translate(8 10) scale(0.15)"
      fill="hsl({hue} 60% 68%)"
    />
  </g>
}

view Hole() { <path class="hole" d="M9 9L31 31M31 9L9 31"/> }

view Crumbs() {
  <path class="crumbs" d="M9 25l5-4 4 4-4 4zM22 12l5-1 1 5-5 1zM24 26l4-2 2 4-4 1zM12 12l3-1v3z"/>
}

pub view BenchKey() {
  live whole = "M0 0H{side}V{side}H0Z"

  <ul class="key" aria-label="Key to the drum">
    <Meaning text="Number: in stock, this many mm thick">
      <Metal id={0} square={Square(800)} edge={@whole}/>
    </Meaning>
    <Meaning text="Dots: one for each life it has had">
      <g class="metal">
        for dot in 1..=3 { <circle cx={dot * 10} cy="20" r="3"/> }
      </g>
    </Meaning>
    <Meaning text="Picture: in somebody’s thing">
      <Lent kind={:plane} hue={people.of(:dawit).hue} edge={@whole} is_lit={false}/>
    </Meaning>
    <Meaning text="Red cross: a hole in that thing"><Hole/></Meaning>
    <Meaning text="Crumbs: waste, gone for good"><Crumbs/></Meaning>
  </ul>
}

view Meaning(text: Str, children: view()) {
  <li><svg viewBox="0 0 {side} {side}" aria-hidden="true">children()</svg> {text}</li>
}

// A square as it was on the whole drum, with the number of lives that it has had since.
pub view LivesTile(ledger: Ledger, id: SquareId, is_lit: Bool) {
  live color = paint.original(id)

  <g class="metal counted" class.pale={@color.is_light()} class.dim={not is_lit}>
    <rect
      class="plate"
      width={side}
      height={side}
      fill="rgb({@color.red} {@color.green} {@color.blue})"
    />
    <text x="20" y="26">"{ledger.squares[id].lives().size}"</text>
  </g>
}

view Metal(id: SquareId, square: Square, edge: Str) {
  live color = paint.worn(id, square.thickness)

  <g class="metal" class.pale={@color.is_light()}>
    <path class="plate" d={edge} fill="rgb({@color.red} {@color.green} {@color.blue})"/>
    if drum.zone_of(id) == :hoop and square.lives().is_empty() {
      <rect y="5" width={side} height="5" fill="#fff3"/>
      <rect y="30" width={side} height="5" fill="#0003"/>
    }
    <text x="20" y="24">{words.millimetres(square.thickness)}</text>
    // The smith punches a dot for each life.
    lives = square.lives().size
    for life in 0..lives {
      <circle cx={20.0 + F64(2 * life + 1 - lives) * 1.9} cy="31" r="1.4"/>
    }
  </g>
}

// A square's outline, which draws back from each neighbor that it has been cut away from.
fn cut_edge(ledger: Ledger, id: SquareId) -> Text {
  (left, right) = (gap(ledger, id, -1, 0), side - gap(ledger, id, 1, 0))
  (top, bottom) = (gap(ledger, id, 0, -1), side - gap(ledger, id, 0, 1))
  "M{left} {top}H{right}V{bottom}H{left}Z"
}

fn gap(ledger: Ledger, id: SquareId, across: Int, down: Int) -> Int {
  cell = drum.cell_of(id)
  neighbor =
    drum.square_at(Cell { column: cell.column + across, row: cell.row + down }) else return 0
  if wear.are_joined(ledger.squares, id, neighbor) { 0 } else { 2 }
}
