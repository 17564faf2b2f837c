import ../game
import ../rules/households { circumstance }
import ../rules/order_book
import ../story/people
import ../story/words

// The order book, with a line for each of its places.
pub view Promises() {
  live waiting = order_book.promises(game.ledger, :waiting)

  <section class="promises paper" aria-label="The order book">
    <h3 class="eyebrow">"The order book · {@waiting.size} of {order_book.places}"</h3>
    if @waiting.is_empty() {
      <p class="muted">"Nobody is waiting on a promise."</p>
    } else {
      <ol>
        for promise in @waiting key promise.need {
          need = promise.need
          <li style.border-color="hsl({people.of(need.household).hue} 45% 52%)">
            <b>"{words.object_name(need)} "</b>
            <small>
              "{words.squares(need.kind.size)}, until {need.until}"
              if circumstance(need.household, game.ledger.year) == :away { " · abroad" }
            </small>
          </li>
        }
      </ol>
    }
  </section>
}
