import ../art/portrait { Portrait }
import ../game
import ../rules/square { worn_through }
import ../story/news
import ../story/words

// The column beside the bench. It explains the work until there's some news to take its place.
pub view Talk() {
  live items = news.so_far(game.ledger)

  <aside class="talk">
    <details open={@items.is_empty()}>
      <summary class="eyebrow">"How the work goes"</summary>
      <Instructions/>
    </details>
    if not @items.is_empty() {
      <h3 class="eyebrow">"Talk in the market"</h3>
      <ol class="news" tabindex="0" aria-label="Talk in the market" key={game.ledger.year}>
        for at, item in @items key at {
          <li>
            <h4>
              <Portrait household={item.household} year={item.year}/>
              "{item.year} · {item.headline}"
            </h4>
            <p class="story">{item.text}</p>
          </li>
        }
      </ol>
    }
  </aside>
}

view Instructions() {
  <ol class="instructions">
    <li>
      <b>"Listen."</b> " You can’t serve everyone, and what people say hints at the years ahead."
    </li>
    <li>
      <b>"Chalk their squares."</b>
      " Click or drag on the drum. Each shows its thickness in millimetres."
    </li>
    <li>
      <b>"Spare the thick steel."</b>
      " Only a few squares take hard wear. Chalk those, and fill with thin. Each extra piece adds a seam."
    </li>
    <li>
      <b>"Promise what must wait."</b>
      " The order book holds three. They call whenever time stops, unless they’re abroad. Make the thing or hand one on before the need ends, or the promise is broken."
    </li>
    <li>
      <b>"Let time pass."</b>
      " Things come back when they wear to {words.millimetres(worn_through)} mm, or are no longer needed. Patch them, or take them apart and make something new."
    </li>
    <li>
      <b>"Hand on what’s sound."</b>
      " A thing that’s given back with no hole can go to anyone who’s asking for its kind. It takes no stock, and nothing is cut. It’s still the same thing, so its squares gain no life."
    </li>
    <li>
      <b>"Mind the lost years."</b>
      " A year is lost if it begins with a hole, or ends without the thing. Lose a third of an order’s years, and it isn’t seen through: they only get by. If they have nothing when the need ends, they go without."
    </li>
    <li><b>"Try for nine lives."</b> " A square gets a dot for each object that it has been."</li>
  </ol>
}
