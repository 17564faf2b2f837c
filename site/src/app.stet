import widgets/tooltips
import ./rules/ledger { Ledger }
import ./views/sheet { Sheet }
import ./views/tally { Tally }
import ./views/tiles { BenchTile }

var book = Ledger()

view Page() {
  <main class="flow narrow">
    <h1>"Nine Lives of a Drum"</h1>
    <section class="bench">
      <Tally book={@book}/>
      <Sheet book={@book} marked={[]}>
        view tile(id) { <BenchTile book={@book} id={id} is_lit={false}/> }
      </Sheet>
    </section>
    <tooltips.Tooltips/>
  </main>
}
