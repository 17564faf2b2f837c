// The caller whose turn it is: what they say, their object, and what can be done for them.
import icons { Icon }
import ../art/picture { Picture }
import ../bench
import ../game
import ../rules/job
import ../rules/workshop { Visit }
import ../story/orders
import ../story/people
import ../story/words
import ./forecast { Outlook }

pub view Counter(visit: Visit, on.close_shop) {
  live person = people.of(visit.need.household)

  <article class="counter paper">
    <hgroup>
      <p class="eyebrow">
        "{@person.name} of {@person.district}, aged {game.book.year - @person.born}"
      </p>
      <h3 id="counter" tabindex="-1">{words.object_name(visit.need)}</h3>
    </hgroup>
    <p class="speech story">{speech(visit)}</p>
    <div class="work">
      <Picture kind={visit.need.kind} parts={job.preview(game.book, visit, bench.chalked)}/>
      <div class="facts" aria-live="polite"><Facts visit={visit}/></div>
    </div>
    <footer><Choices visit={visit} on.close_shop={on.close_shop()}/></footer>
  </article>
}

fn speech(visit: Visit) -> Text {
  order = orders.for_need(visit.need)
  match visit.stage {
    :asking => "“{order.request}”"
    :worn(_) => "“{order.if_worn}”"
    :finished(_) | :taken_apart(_) => "“{order.if_served}”"
    :sent_home(_) => "Off it goes to {people.of(visit.need.household).district}."
  }
}

view Facts(visit: Visit) {
  match visit.stage {
    :asking | :worn(_) => {
      <p class="count">"{bench.chalked.size} of {words.squares(bench.wanted)} chalked"</p>
      if game.stock < bench.wanted {
        <p class="shortfall danger">"You’re {words.squares(bench.wanted - game.stock)} short."</p>
      }
      <Outlook visit={visit}/>
    }
    :sent_home(_) => <Outlook visit={visit}/>
    :finished(_) | :taken_apart(_) => {}
  }
}

view Choices(visit: Visit, on.close_shop) {
  if 0 < bench.wanted <= game.stock {
    <Chalking/>
    <button
      class="primary"
      disabled={bench.chalked.size < bench.wanted}
      on.click={
        bench.do_job()
        Window.focus("counter")
      }
    >
      <Icon name={icons.hammer}/>
      if visit.stage is :worn(_) { "Patch it" } else { "Make it" }
    </button>
  }
  if bench.next_visit is some(next) {
    <button
      class="end {if visit.is_waiting() { "ghost" } else { "primary" }}"
      on.click={bench.turn_to(next.need)}
    >
      "Next: {people.of(next.need.household).name}" <Icon name={icons.arrow_right}/>
    </button>
  } else if not visit.is_waiting() or bench.wanted > game.stock {
    <button class="end primary" on.click={on.close_shop()}>
      "Close for the year" <Icon name={icons.arrow_right}/>
    </button>
  }
}

view Chalking() {
  live is_full = bench.chalked.size == bench.wanted

  <div class="chalking">
    <button class="small" disabled={@is_full} on.click={bench.fill(:thick)}>
      "Fill with thick"
    </button>
    <button class="small" disabled={@is_full} on.click={bench.fill(:thin)}>"Fill with thin"</button>
    <button class="small ghost" disabled={bench.chalked.is_empty()} on.click={bench.mark([])}>
      "Rub out"
    </button>
  </div>
}
