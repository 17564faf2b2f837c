// The workshop's own screen: the street, the caller at the counter, and the bench.
import widgets/tabs
import ../bench
import ../game
import ../rules/job
import ../rules/ledger { Ledger }
import ../story/people
import ./closing { Closing }
import ./counter { ChalkBar, Counter }
import ./promises { Promises }
import ./sheet { Sheet }
import ./street { Street }
import ./talk { Talk }
import ./tally { Tally }
import ./tiles { BenchKey, BenchTile }

pub view Stall() {
  <div class="stall">
    <Street>
      if not game.is_over { <button on.click={close_shop()}>"Let time pass"</button> }
    </Street>
    <div class="floor">
      <Promises/>
      if game.is_over {
        <Closing/>
      } else if bench.visit is some(visit) {
        <tabs.Panel id="callers" class="panel">
          <Counter visit={visit} on.close_shop={close_shop()}/>
        </tabs.Panel>
      }
      <div class="workbench">
        <Bench/>
        if bench.visit is some(visit) and bench.wanted > 0 { <ChalkBar visit={visit}/> }
      </div>
      <Talk/>
    </div>
  </div>
}

// What the player should know before time passes.
fn warnings_for(book: Ledger) -> List<Text> {
  var warnings = List<Text>()
  names = job.servable(book)
    .filter(visit => not visit.is_promised(book))
    .map(visit => people.of(visit.need.household).name)
  if not names.is_empty() {
    warnings.push("Still waiting: {names.join(", ")}. Whoever leaves now will have to do without.")
  }

  for visit in job.promises_at_stake(book) {
    warnings.push("Your promise to {people.of(visit.need.household).name} would be broken.")
  }

  warnings
}

action close_shop() {
  skip if running

  shown = copy game.book
  warnings = warnings_for(shown)
  question = game.Question {
    title: "Send them away?",
    detail: warnings.join(" "),
    accept: "Send them away",
    decline: "Keep working",
    is_destructive: false,
  }

  if await game.play(:close_shop, question: if warnings.is_empty() { none } else { question }) {
    bench.clear()
    Window.focus("year")
  }

  // This keeps a double click from skipping a year, even in a game that has only just been shown.
  if game.book != shown { await sleep(500ms) }
}

view Bench() {
  // A sheet that has gone can't say that its drag has ended.
  task give_up_drag {
    on_exit(() => bench.follow_stroke(none))
    await until false
  }

  <section class="bench" aria-label="The bench">
    <Tally book={game.book}/>
    <Sheet
      book={game.book}
      marked={bench.chalked}
      on.drag={bench.follow_stroke(value)}
      on.stroke={bench.finish_stroke(value)}
    >
      view tile(id) {
        <BenchTile
          book={game.book}
          id={id}
          is_lit={bench.visit?.object() is some(object) and game.book.squares[id].is_in(object)}
        />
      }
    </Sheet>
    <BenchKey/>
  </section>
}
