// The biography's screen, where any square or object can be followed and found on the drum.
import extra/zoomable { Zoomable }
import ../art/picture { Picture }
import ../game
import ../rules/biography { Relative }
import ../rules/drum { SquareId }
import ../rules/square { ObjectId }
import ../screens
import ../story/impressions
import ../story/words
import ./sheet { Sheet }
import ./threads { Threads }
import ./tiles { LivesTile }

pub view Lives() {
  <div class="lives">
    <Zoomable class="chart" label="The biography of the drum"><Threads/></Zoomable>
    <div class="side">
      <section class="bench" aria-label="The original drum">
        <Sheet
          ledger={game.ledger}
          marked={screens.followed}
          on.stroke={screens.follow(:square(value.start))}
        >
          view tile(id) {
            <LivesTile
              ledger={game.ledger}
              id={id}
              is_lit={screens.subject is none or screens.followed.has(id)}
            />
          }
        </Sheet>
      </section>
      <section class="subject paper" aria-live="polite">
        match screens.subject {
          some(:square(id)) => <SquareStory id={id}/>
          some(:object(id)) => <ObjectStory id={id}/>
          none => <Introduction/>
        }
        if screens.subject is not none {
          <button class="small" on.click={screens.follow(none)}>"Show every thread"</button>
        }
      </section>
    </div>
  </div>
}

view Introduction() {
  <h2>"Ninety-six threads"</h2>
  <p class="story">
    "Each thread is one square of the drum, in the colour that it was painted. The numbers on the drum count their lives. Pick a square, or an object on the chart, to follow it."
  </p>
  if not game.ledger.objects.is_empty() {
    <button class="small" on.click={screens.follow(:square(biography.longest_lived(game.ledger)))}>
      "Follow the longest-lived square"
    </button>
  }
}

view SquareStory(id: SquareId) {
  live lives = biography.lives_of(game.ledger, id)
  live zone = drum.zone_of(id)

  <h2>"{drum.name_of(id)}: {words.lives(@lives.size)}"</h2>
  <p class="story">
    "It began in the drum’s {@zone.label}, {words.millimetres(@zone.thickness)} mm thick. "
    "Now it’s {words.whereabouts(game.ledger, id)}, at {words.millimetres(game.ledger.squares[id].thickness)} mm."
  </p>
  <ol>
    for life in @lives key life.object {
      <ObjectLink id={life.object}>
        for holding in biography.holdings(game.ledger, life) key holding.need {
          <span>"{words.object_name(holding.need)} "</span>
          <small>"{words.years_held(holding)} "</small>
        }
      </ObjectLink>
    }
  </ol>
}

view ObjectStory(id: ObjectId) {
  object = game.ledger.objects.get(id) else return
  tenure = game.ledger.tenures[object.tenure]
  tenures = biography.tenures_of(game.ledger, id)

  <h2>{words.object_name(tenure.need)}</h2>
  <div class="portrayal">
    <Picture kind={object.kind} parts={biography.parts_at_start(game.ledger, tenure)}/>
    <p class="story">{impressions.of(game.ledger, tenure)}</p>
  </div>
  for at, held in tenures key at {
    <small class="events">
      if tenures.size > 1 { <b>"{words.object_name(held.need)}: "</b> }
      {words.events(held.events)}
    </small>
  }
  <Relatives heading="Its metal was once" relatives={biography.ancestors(game.ledger, id)}/>
  <Relatives heading="It went on to be" relatives={biography.descendants(game.ledger, id)}/>
}

view Relatives(heading: Str, relatives: [Relative]) {
  if relatives.is_empty() { return }
  <h3 class="eyebrow">{heading}</h3>
  <ol aria-label={heading}>
    for relative in relatives {
      <ObjectLink id={relative.object}>
        <span>"{words.object_names(relative.owners)} "</span>
        <small>{words.squares(relative.squares)}</small>
      </ObjectLink>
    }
  </ol>
}

view ObjectLink(id: ObjectId, children: view()) {
  object = game.ledger.objects.get(id) else return

  <li>
    <button class="plain" on.click={screens.follow(:object(id))}>
      <Picture kind={object.kind} parts={biography.parts_when_new(game.ledger, id)}/>
      <span class="lines">children()</span>
    </button>
  </li>
}
