// The caller whose turn it is: what they say, their object, and what can be done for them.
import icons { Icon }
import ../art/picture { Picture }
import ../bench
import ../game
import ../rules/biography
import ../rules/forecasts
import ../rules/households { Need }
import ../rules/job
import ../rules/lost_years
import ../rules/order_book { Obstacle }
import ../rules/serving
import ../rules/square { ObjectId, flattening_loss }
import ../rules/workshop { Move, Stage, Visit }
import ../story/impressions
import ../story/orders
import ../story/people
import ../story/waiting
import ../story/words
import ./forecast { Outlook, SecondHandOutlook, Verdict }
import ./shelf { Shelf }

pub view Counter(visit: Visit, on.close_shop) {
  live person = people.of(visit.need.household)
  live parts = job.preview(game.ledger, visit, bench.chalked)
  live past = job.past(game.ledger, visit, bench.chalked)

  <article class="counter paper">
    <hgroup>
      <p class="eyebrow">
        "{@person.name} of {@person.district}, aged {game.ledger.year - @person.born}"
      </p>
      <h3 id="counter" tabindex="-1">{words.object_name(visit.need)}</h3>
    </hgroup>
    <p class="speech story">{speech(visit)}</p>
    <div class="work">
      <Picture kind={visit.need.kind} parts={@parts}/>
      <div class="facts" aria-live="polite">
        <Facts visit={visit}/>
        <LostYears need={visit.need}/>
      </div>
    </div>
    if visit.stage is :finished(object) { <HandingOn object={object}/> }
    <footer><Choices visit={visit} on.close_shop={on.close_shop()}/></footer>
    if visit.stage is :asking | :worn(_) { <Promising visit={visit}/> }
    <Shelf heading="This metal was once" objects={@past}/>
  </article>
}

fn speech(visit: Visit) -> Text {
  if order_book.find(game.ledger, visit.need, :waiting) is some(promise)
      and promise.year < game.ledger.year {
    return "“{waiting.remark(visit.need.household, game.ledger.year - promise.year)}”"
  }

  order = orders.for_need(visit.need)
  match visit.stage {
    :asking if visit.need.from == game.ledger.year => "“{order.request}”"
    :asking =>
      "“So that’s the end of the old one. I still need it, you know. Can you make another?”"
    :worn(_) => "“{order.if_worn}”"
    :finished(_) | :taken_apart(_) | :handed_on(_) => words.last_words(
      visit.need,
      lost_years.ending(game.ledger, visit.need) else panic("the need has ended"),
    )
    :sent_home(object) if game.ledger.tenure_of(object).events.last()?.what == :made =>
      impressions.of(game.ledger, game.ledger.tenure_of(object))
    :sent_home(object) if game.ledger.tenure_of(object).events.last()?.what == :received =>
      "It goes home second-hand. {impressions.of(game.ledger, game.ledger.tenure_of(object))}"
    :sent_home(_) =>
      "It goes back to {people.of(visit.need.household).district} with its rivets shining."
  }
}

fn chalk_count() -> Text {
  "{bench.chalked.size} of {words.squares(bench.wanted)} chalked"
}

fn shortfall() -> Text { "You’re {words.squares(bench.wanted - game.stock)} short." }

view Facts(visit: Visit) {
  match visit.stage {
    :asking | :worn(_) => {
      <p class="count">{chalk_count()}</p>
      if game.stock < bench.wanted {
        <p class="shortfall danger">{shortfall()}</p>
        if serving.servable_with_metal(game.ledger).has(visit) {
          <p>"There’s enough in the other things on the bench."</p>
        }
      }
      <Outlook visit={visit}/>
      if visit.stage is :worn(object) and bench.chalked.is_empty() { <Salvage object={object}/> }
    }
    :sent_home(_) => <Outlook visit={visit}/>
    :finished(object) | :taken_apart(object) => {
      <p class="count success">"It has done its work."</p>
      <Salvage object={object}/>
      <p class="muted">
        "Hammering a square flat costs it {words.millimetres(flattening_loss)} mm."
      </p>
    }
    :handed_on(object) => {
      <p class="count success">"It has done its work."</p>
      <p class="handed-on">
        "It goes home second-hand, as {words.object_name(game.ledger.tenure_of(object).need)}."
      </p>
    }
  }
}

view LostYears(need: Need) {
  <p class="years-lost">
    {words.years_lost(game.ledger, need)}
    if lost_years.ending(game.ledger, need) is some(ending) { ": " <b>{ending.label}</b> }
    "."
  </p>
}

view Salvage(object: ObjectId) {
  live salvage = biography.salvage(game.ledger, object)
  live verb = if game.ledger.tenure_of(object).status == :gone { "gave" } else { "would give" }

  <p class="salvage">
    "Taken apart, it {@verb} {@salvage.stock} to stock and {@salvage.waste} to waste."
  </p>
}

action play(move: Move) {
  skip if running

  // The button that was pressed is about to go, so the focus needs somewhere to be.
  if await game.play(move) { Window.focus("counter") }
}

view Choices(visit: Visit, on.close_shop) {
  live is_settled = not visit.is_waiting() or visit.is_promised(game.ledger)

  if bench.has_enough_stock {
    <Chalking/>
    <JobButton visit={visit}/>
  }
  if visit.stage is :worn(object) | :finished(object) {
    is_all_there_is_to_do =
      visit.stage is :finished(_) and serving.offers(game.ledger, object).is_empty()
    <button class.primary={is_all_there_is_to_do} on.click={play(:take_apart(object))}>
      <Icon name={icons.scissors}/> "Take it apart"
    </button>
  }
  if bench.next_visit is some(next) {
    <button
      class="end {if @is_settled and bench.job_move is none { "primary" } else { "ghost" }}"
      on.click={bench.turn_to(next.need)}
    >
      "Next: {people.of(next.need.household).name}" <Icon name={icons.arrow_right}/>
    </button>
  } else if @is_settled or bench.wanted > game.stock {
    <button class="end primary" on.click={on.close_shop()}>
      "Close for the year" <Icon name={icons.arrow_right}/>
    </button>
  }
}

view JobButton(visit: Visit) {
  <button
    class="job primary"
    disabled={bench.chalked.size < bench.wanted}
    on.click={play(bench.job_move else return)}
  >
    <Icon name={icons.hammer}/>
    if visit.stage is :worn(_) { "Patch it" } else { "Make it" }
  </button>
}

// A phone has no room for both the counter and the drum, so this stays at the foot of its screen.
pub view ChalkBar(visit: Visit) {
  <div class="chalk-bar paper">
    <div>
      <b>{chalk_count()}</b>
      <p>
        if forecasts.for_job(game.ledger, visit, bench.chalked) is some(forecast) {
          <Verdict forecast={forecast} until={visit.need.until}/>
        } else if bench.has_enough_stock {
          "Needed until {visit.need.until}."
        } else {
          <span class="danger">{shortfall()}</span>
        }
      </p>
    </div>
    if bench.has_enough_stock { <JobButton visit={visit}/> }
  </div>
}

view Chalking() {
  live is_full = bench.chalked.size == bench.wanted

  <div class="chalking">
    <button class="small" disabled={@is_full} on.click={bench.fill(:thick)}>
      "Fill with thick"
    </button>
    <button class="small" disabled={@is_full} on.click={bench.fill(:thin)}>"Fill with thin"</button>
    <button class="small ghost" disabled={bench.chalked.is_empty()} on.click={bench.mark([])}>
      "Rub out"
    </button>
  </div>
}

view HandingOn(object: ObjectId) {
  live is_wanted = not serving.asking_for(game.ledger, game.ledger.objects[object].kind).is_empty()

  if @is_wanted and game.ledger.holes(object) > 0 {
    <p class="why-not">"It can’t be handed on, because it has a hole."</p>
  }
  for need in serving.offers(game.ledger, object) key need {
    <div class="offer">
      <button
        class="primary"
        aria-describedby="offer-{need.household.name}"
        on.click={play(:hand_on(object, need))}
      >
        <Icon name={icons.handshake}/> "Hand it on to {people.of(need.household).name}"
      </button>
      <div id="offer-{need.household.name}" class="facts">
        <SecondHandOutlook object={object} need={need}/>
      </div>
    </div>
  }
}

view Promising(visit: Visit) {
  live why_not = why_not_promise(order_book.obstacle(game.ledger, visit.need), visit.stage)

  <div class="promising">
    <button
      disabled={@why_not is not none}
      aria-describedby="promising"
      on.click={play(:promise(visit.need))}
    >
      <Icon name={icons.notebook_pen}/> "Promise it"
    </button>
    <div id="promising">
      if @why_not is some(reason) {
        <p class="why-not">{reason}</p>
      } else {
        <p class="caution">"Time won’t stop for a promise."</p>
      }
      <p class="due-back muted">
        "{words.squares(order_book.due_back(game.ledger, visit.need))} are due back in time."
      </p>
    </div>
  </div>
}

// The order book's reasons come first, so that nobody takes a thing apart for a promise that's
// refused.
table why_not_promise(obstacle: Obstacle?, stage: Stage) -> Str? {
  some(:already_promised) | _       => "It’s in the order book."
  some(:ends_next_year)   | _       => "It’s too late: the need ends next year."
  some(:no_place_left)    | _       => "The order book is full."
  none                    | :asking => none
  none                    | _       => "The worn one must be taken apart first."
}
