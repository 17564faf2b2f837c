// Each household's story so far, with a chapter for everything that it has asked for.
import ../art/picture { Picture }
import ../art/portrait { Portrait }
import ../game
import ../rules/biography
import ../rules/households { Household, Need, circumstance }
import ../rules/lost_years { Ending }
import ../rules/order_book
import ../rules/wear { Part }
import ../rules/workshop
import ../story/impressions
import ../story/orders
import ../story/people
import ../story/words

pub view Homes() {
  live placed = workshop.placed_orders(game.ledger)

  <div class="homes">
    for household in Household.all {
      person = people.of(household)
      <article class="paper" id="home-{household.name}">
        <header>
          <Portrait household={household} year={game.ledger.year}/>
          <hgroup>
            <h2>{person.name}</h2>
            <p class="eyebrow">
              "{person.district} · {words.times(circumstance(household, game.ledger.year))}"
            </p>
          </hgroup>
        </header>
        for need in @placed.filter(need => need.household == household) key need.from {
          <Chapter need={need}/>
        }
      </article>
    }
  </div>
}

view Chapter(need: Need) {
  live tenures = game.ledger.tenures.filter(tenure => tenure.need == need)
  live parts =
    @tenures.last().map(tenure => biography.parts_at_start(game.ledger, tenure)) else List<Part>()
  live events = @tenures.flat_map(tenure => tenure.events)
  live earlier = earlier_words(need)
  live summary = summarize(need)

  <section class="chapter">
    <Picture kind={need.kind} parts={@parts}/>
    <div>
      <h3>
        "{need.from}: the {orders.for_need(need).title} "
        <span class="badge {@summary.tone}">{@summary.label}</span>
      </h3>
      <p class="story">{@summary.text}</p>
      for at, line in @tenures.filter_map(words.provenance) key at {
        <p class="provenance story">{line}</p>
      }
      <Years need={need}/>
      if not @earlier.is_empty() {
        <details>
          <summary>"How it began"</summary>
          for at, line in @earlier key at { <p class="story">{line}</p> }
        </details>
      }
      if not @events.is_empty() { <p class="events muted">{words.events(@events)}</p> }
    </div>
  </section>
}

view Years(need: Need) {
  live lost = lost_years.so_far(game.ledger, need)

  <ol class="years" aria-label="The order’s years">
    for year in lost_years.years_of(need) {
      <li class.lost={@lost.has(year)} class.to-come={year > game.ledger.year}>
        if @lost.has(year) {
          <s>"{year}"</s> <span class="sr-only">" lost"</span>
        } else {
          "{year}"
        }
      </li>
    }
  </ol>
  <p class="years-lost muted">{words.years_lost(game.ledger, need)}</p>
}

// What has been said about an order from the start, but for the words that sum it up now.
fn earlier_words(need: Need) -> List<Text> {
  order = orders.for_need(need)
  var lines: List<Text> = ["“{order.request}”"]
  for tenure in game.ledger.tenures {
    if tenure.need != need { continue }
    lines.push(impressions.of(game.ledger, tenure))
    if tenure.events.any(event => event.what == :wore_through) { lines.push("“{order.if_worn}”") }
  }

  lines.filter(line => line != summarize(need).text)
}

data Summary { label: Text, tone: Literal, text: Text }

table tone_of(ending: Ending) -> Literal {
  :seen_through => "success"
  :got_by       => "hue-1"
  :went_without => "danger"
}

fn summarize(need: Need) -> Summary {
  order = orders.for_need(need)
  if lost_years.ending(game.ledger, need) is some(ending) {
    return Summary {
      label: ending.label,
      tone: tone_of(ending),
      text: words.last_words(need, ending),
    }
  }

  if game.ledger.latest_tenure(need) is some(at) and game.ledger.tenures[at].status == :in_use {
    tenure = game.ledger.tenures[at]
    return Summary { label: "in use", tone: "warning", text: impressions.of(game.ledger, tenure) }
  }

  if order_book.has(game.ledger, need) {
    return Summary { label: "promised", tone: "primary", text: "“{order.request}”" }
  }

  label = if game.visits.any(visit => visit.need == need) { "at your stall" } else { "sent away" }
  Summary { label, tone: "muted", text: "“{order.request}”" }
}
