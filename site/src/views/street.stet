// The street outside the stall, where this year's callers wait.
import icons { Icon }
import widgets/tabs
import ../art/portrait { Portrait }
import ../art/skyline { Skyline }
import ../bench
import ../game
import ../rules/households { Household, Need }
import ../rules/workshop { Visit }
import ../story/people
import ../story/words

pub view Street(children: view()) {
  <section class="street" aria-label="The street">
    <Skyline year={game.ledger.year}/>
    <header>
      <hgroup>
        <h2 id="year" tabindex="-1">"{game.ledger.year}"</h2>
        <p>{demand()}</p>
      </hgroup>
      children()
    </header>
    if game.is_over {
      // Tsehay dies in the last year, whichever way her story has gone.
      <div class="farewell">
        for household in Household.all {
          if household != :tsehay {
            <Portrait household={household} year={game.ledger.year}/>
          }
        }
      </div>
    } else if bench.visit is some(current) {
      <tabs.Tabs
        id="callers"
        class="queue"
        aria-label="Callers"
        items={queue()}
        selected={current.need}
        on.select={bench.turn_to(value)}
      >
        view label(need) {
          if game.visits.first_where(visit => visit.need == need) is some(visit) {
            <Caller visit={visit}/>
          }
        }
      </tabs.Tabs>
    }
  </section>
}

// Someone with two errands stands where the first would put them, with both tags side by side.
fn queue() -> List<Need> {
  game.visits
    .map(visit => visit.need)
    .sorted_by(
      need => game.visits.find_where(visit => visit.need.household == need.household) else 0
    )
}

fn demand() -> Text {
  if game.is_over { return "Thirty years have gone by" }
  wanted = game.visits.sum(visit => visit.squares_wanted(game.ledger))
  "{words.squares(wanted)} wanted, {game.stock} in stock"
}

view Caller(visit: Visit) {
  live errands = game.visits.filter(other => other.need.household == visit.need.household)

  if @errands.first() == visit {
    <span class="figure" class.with-two-tags={@errands.size == 2}>
      <Portrait household={visit.need.household} year={game.ledger.year}/>
    </span>
  }
  <span class="caller" class.done={not visit.is_waiting()}>
    <b>{people.of(visit.need.household).name}</b>
    " "
    <small>
      if not visit.is_waiting() { <Icon name={icons.check}/> }
      match visit.stage {
        :asking if visit.is_promised(game.ledger) => "promised · {visit.need.kind.size}"
        :asking => "{visit.need.kind.name} · {visit.need.kind.size}"
        :worn(object) => "patch · {game.ledger.holes(object)}"
        :finished(_) => "returns {visit.need.kind.name}"
        :sent_home(_) => "served"
        :taken_apart(_) | :handed_on(_) => "returned"
      }
    </small>
  </span>
}
