import ../bench
import ../game
import ../rules/forecasts { Forecast }
import ../rules/households { Need, circumstance }
import ../rules/square { ObjectId }
import ../rules/workshop { Visit }
import ../story/words

// How long a thing is needed for, beside how long it's likely to last.
pub view Outlook(visit: Visit) {
  live kind = visit.need.kind

  <Demands need={visit.need}/>
  if forecasts.for_job(game.ledger, visit, bench.chalked) is some(forecast) {
    <Lifespan forecast={forecast} until={visit.need.until}/>
    <p class="seams muted">{words.seams(forecast.seams)}</p>
  } else if visit.stage is :worn(_) {
    <p class="muted">
      "A patch takes one square for each hole. The metal that’s cut away is waste."
    </p>
  } else {
    <p class="muted">
      "Click or drag on the drum to chalk them. "
      "The hardest wear is at the {words.hard_part(@kind)}, which gets your thickest "
      "{words.squares(@kind.hard_slots)} and loses {words.millimetres(@kind.hard_wear)} mm a year."
    </p>
  }
}

// The same for a thing that could be handed on.
pub view SecondHandOutlook(object: ObjectId, need: Need) {
  <Demands need={need}/>
  if forecasts.if_handed_on(game.ledger, object, need) is some(forecast) {
    <Lifespan forecast={forecast} until={need.until}/>
  }
}

view Demands(need: Need) {
  <p>"Needed until " <b>"{need.until}"</b> "."</p>
  if circumstance(need.household, game.ledger.year) == :busy {
    <p class="warning">"These are busy times, and wear is doubled."</p>
  }
}

view Lifespan(forecast: Forecast, until: Int) {
  <Years
    needed={until - game.ledger.year}
    sure={forecast.earliest_hole() - game.ledger.year}
    sound={forecast.first_hole - game.ledger.year}
  />
  <p class="forecast"><Verdict forecast={forecast} until={until}/></p>
}

pub view Verdict(forecast: Forecast, until: Int) {
  match forecast.verdict(until) {
    :should_last => { <b class="success">"It should last, "</b> "until " }
    :may_wear_through => { <b class="warning">"It may wear through early, "</b> "in " }
    :will_wear_through => { <b class="danger">"It will wear through early, "</b> "in " }
  }
  {hole_years(forecast)}
}

fn hole_years(forecast: Forecast) -> Text {
  steady = "{forecast.first_hole} at steady use."
  busy = forecast.hole_if_busy else return steady
  if busy == forecast.first_hole {
    "{busy} at this pace."
  } else {
    "{busy} at this pace, or {steady}"
  }
}

// There's a block for each year to come, and a mark where the need ends. The first `sure` years are
// covered at either pace, and the first `sound` at steady use.
view Years(needed: Int, sure: Int, sound: Int) {
  <svg viewBox="0 0 160 16" aria-hidden="true">
    for year in 0..max(needed, sound) {
      <rect
        class={
          if year >= sound {
            "missed"
          } else if year >= sure {
            "steady-only"
          } else if year < needed {
            "covered"
          } else {
            "spare"
          }
        }
        x={year * 10 + 1}
        y="3"
        width="8"
        height="10"
        rx="1.5"
      />
    }
    <path d="M{needed * 10} 0V16" stroke="currentColor"/>
  </svg>
}
