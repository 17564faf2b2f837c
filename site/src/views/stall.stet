// The workshop's own screen: the street, the caller at the counter, and the bench.
import widgets/tabs
import ../bench
import ../game
import ../questions
import ./closing { Closing }
import ./counter { ChalkBar, Counter }
import ./promises { Promises }
import ./sheet { Sheet }
import ./street { Street }
import ./talk { Talk }
import ./tally { Tally }
import ./tiles { BenchKey, BenchTile }

pub view Stall() {
  <div class="stall">
    <Street>
      if not game.is_over { <button on.click={close_shop()}>"Let time pass"</button> }
    </Street>
    <div class="floor">
      <Promises/>
      if game.is_over {
        <Closing/>
      } else if bench.visit is some(visit) {
        <tabs.Panel id="callers" class="panel">
          <Counter visit={visit} on.close_shop={close_shop()}/>
        </tabs.Panel>
      }
      <div class="workbench">
        <Bench/>
        if bench.visit is some(visit) and bench.wanted > 0 { <ChalkBar visit={visit}/> }
      </div>
      <Talk/>
    </div>
  </div>
}

action close_shop() {
  skip if running

  shown = copy game.ledger
  if await game.play(:close_shop, question: questions.send_them_away(shown)) {
    bench.clear()
    Window.focus("year")
  }

  // This keeps a double click from skipping a year, even in a game that has only just been shown.
  if game.ledger != shown { await sleep(500ms) }
}

view Bench() {
  <section class="bench" aria-label="The bench">
    <Tally ledger={game.ledger}/>
    <Sheet ledger={game.ledger} marked={bench.chalked} on.stroke={bench.finish_stroke(value)}>
      view tile(id) {
        <BenchTile
          ledger={game.ledger}
          id={id}
          is_lit={bench.visit?.object() is some(object) and game.ledger.squares[id].is_in(object)}
        />
      }
    </Sheet>
    <BenchKey/>
  </section>
}
