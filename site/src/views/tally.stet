import ../rules/drum { square_count }
import ../rules/ledger { Ledger }

// Where the drum's squares are, as a bar and in figures.
pub view Tally(ledger: Ledger) {
  live tally = ledger.tally()

  <div class="tally">
    <svg viewBox="0 0 {square_count} 2" aria-hidden="true">
      <rect class="stock" width={@tally.stock} height="2"/>
      <rect class="objects" x={@tally.stock} width={@tally.in_objects} height="2"/>
      <rect class="waste" x={square_count - @tally.waste} width={@tally.waste} height="2"/>
    </svg>
    <p>
      <span class="stock">"{@tally.stock} in stock"</span>
      " + "
      <span class="objects">"{@tally.in_objects} in objects"</span>
      " + "
      <span class="waste">"{@tally.waste} waste"</span>
      " = {square_count} squares"
    </p>
  </div>
}
