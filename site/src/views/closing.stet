// What there is to show for thirty years.
import icons { Icon }
import ../game
import ../rules/biography
import ../rules/lost_years { Ending }
import ../rules/order_book
import ../rules/workshop
import ../screens
import ../story/words
import ./shelf { Shelf }

pub view Closing() {
  live placed = workshop.placed_orders(game.ledger)
  live veteran = biography.longest_lived(game.ledger)
  live lives = game.ledger.squares[@veteran].lives().size
  live keepsakes = biography.keepsakes(game.ledger)

  <article class="closing paper stack">
    <h3>"You hang up the hammer"</h3>
    <p class="story">
      "Your apprentice has rolled in a drum of her own, and wants the bench. Before you go, she asks what became of yours. You can tell her about every square."
    </p>
    <dl class="endings">
      for ending in Ending.all {
        count = @placed.count(need => lost_years.ending(game.ledger, need) == ending)
        <div><dt>{heading(ending)}</dt><dd>"{count} of {@placed.size}"</dd></div>
      }
    </dl>
    <dl class="totals">
      <div><dt>"Promises kept"</dt><dd>"{order_book.promises(game.ledger, :kept).size}"</dd></div>
      <div>
        <dt>"Promises broken"</dt><dd>"{order_book.promises(game.ledger, :broken).size}"</dd>
      </div>
      <div><dt>"Things made"</dt><dd>"{game.ledger.objects.size}"</dd></div>
      <div><dt>"Longest-lived square"</dt><dd>{words.lives(@lives)}</dd></div>
    </dl>
    <p class="verdict story">{verdict(@lives)}</p>
    <Shelf heading="Kept for good" objects={@keepsakes}/>
    <div class="row">
      <button class="primary" on.click={screens.follow(none)}>
        "Read the drum’s biography" <Icon name={icons.arrow_right}/>
      </button>
      <button on.click={screens.open(:households)}>"Visit the households"</button>
    </div>
  </article>
}

table heading(ending: Ending) -> Str {
  :seen_through => "Orders seen through"
  :got_by       => "Got by"
  :went_without => "Went without"
}

table verdict(lives: Size) -> Str {
  0     => "It’s the best-kept drum in Merkato. It never did anything for anyone."
  1..=4 => "They say that a drum has nine lives. Yours had a few, and they were useful ones."
  5..=8 => "They say that a drum has nine lives. A thick square, kept for short and gentle jobs, might have had them all."
  else  => "They say that a drum has nine lives. You’re the only smith in Merkato who can prove it."
}
