// The biography as a chart.
import ../art/paint
import ../art/river { pitch }
import ../game
import ../rules/drum { SquareId }
import ../rules/households { Household }
import ../rules/ledger { TenureId }
import ../rules/square { first_year }
import ../screens
import ../story/orders
import ../story/people
import ../story/words

pub view Threads() {
  <svg
    class="threads"
    viewBox="0 0 {river.width} {river.height}"
    role="group"
    aria-label="A thread for each square of the drum"
  >
    <Labels/>
    <g class="all" class.dimmed={screens.subject is not none}>
      for id in drum.all_squares { <Thread id={id}/> }
    </g>
    <g class="followed" class.alone={screens.followed.size == 1}>
      for id in screens.followed { <Thread id={id}/> }
    </g>
    <path
      class="drum"
      transform="translate(0 {river.drum_top})"
      d="M8 0V192M84 0V192M5 0H87M5 60H87M5 132H87M5 192H87"
    />
    for at in 0..game.ledger.tenures.size { <Band at={at}/> }
  </svg>
}

view Labels() {
  live years_apart = if game.ledger.year - first_year > 12 { 3 } else { 1 }

  <g class="labels">
    for year in first_year..=Int(game.ledger.year) {
      if (year - first_year) % @years_apart != 0 { continue }
      x = river.x_of(game.ledger, F64(year))
      <path d="M{x} 26V{river.height - 4.0}"/>
      <text x={x} y="19" text-anchor="middle">"{year}"</text>
    }
    <g class="lanes" transform="translate({river.present + 9.0} 4)">
      <text y={river.stock_top + 4.0}>"Stock"</text>
      for household in Household.all {
        person = people.of(household)
        <text y={river.lane_middle(household)} fill="hsl({person.hue} 60% 74%)">{person.name}</text>
      }
      <text y={river.waste_top}>"Waste"</text>
    </g>
    <text x="46" y={river.drum_top - 10.0} text-anchor="middle">"The drum"</text>
  </g>
}

// The last stretch of a square that's waste has lost its paint.
view Thread(id: SquareId) {
  live runs = river.runs(game.ledger, id)
  live color = paint.original(id)
  live painted = if game.ledger.squares[id].place == :waste { @runs.size - 1 } else { @runs.size }

  if @painted < @runs.size { <path class="spent" d={river.path(@runs.last_items(2))}/> }
  <path
    class="thread"
    d={river.path(@runs[..@painted])}
    stroke="rgb({@color.red} {@color.green} {@color.blue})"
  />
}

view Band(at: TenureId) {
  tenure = game.ledger.tenures.get(at) else return
  (id, need) = (tenure.object, tenure.need)
  band = river.band(game.ledger, tenure)
  title = orders.for_need(need).title
  room = band.right - band.left
  label = if F64(title.char_count()) * 5.4 < room + 24.0 { title } else { need.kind.name }

  // A label that might reach the households' names, in a wide font, ends where its band does.
  is_late = band.left + F64(label.char_count()) * 7.0 > river.present

  <g
    class="band"
    role="button"
    tabindex="0"
    aria-label={words.dated_name(tenure)}
    aria-pressed={screens.subject == :object(id)}
    transform="translate({band.left} {band.y})"
    on.click={screens.follow(:object(id))}
    on.keydown.enter={screens.follow(:object(id))}
    on.keydown.space.prevent={screens.follow(:object(id))}
  >
    <rect x="-3" y="-15" width={room + 6.0} height={F64(need.kind.size) * pitch + 19.0} rx="3"/>
    if room > 20.0 {
      <text
        x={if is_late { room } else { 0.0 }}
        y="-4"
        text-anchor={if is_late { "end" } else { "start" }}
      >
        {label}
      </text>
    }
  </g>
}
