// The first screen, where the drum is still whole.
import icons { Icon }
import ../art/barrel { Barrel }
import ../art/portrait { Portrait }
import ../game
import ../rules/households { Household }
import ../rules/square { first_year }
import ./notice { SaveNotice }

const unrolling_ms = 1700.0

var unrolled = 0.0

// The new game is saved first, and this screen stays until the drum has unrolled.
pub live is_cutting = cut_open.running

action cut_open() {
  skip if running

  if not await game.open_drum() { return }
  if not Window.matches_media("(prefers-reduced-motion: reduce)") {
    start = await Window.next_frame()
    while @unrolled < 1.0 {
      share = min(1.0, (await Window.next_frame() - start) / unrolling_ms)
      @unrolled = share * share * (3.0 - 2.0 * share)
    }

    await sleep(400ms)
  }

  @unrolled = 0.0
  Window.focus("year")
}

pub view Opening() {
  <main class="opening">
    <div class="words">
      <p class="eyebrow">"Merkato, Addis Ababa · {first_year}"</p>
      <h1>"Nine Lives of a Drum"</h1>
      <p class="story">
        "You have a stall in Minalesh Tera, the corner of the market where nothing is thrown away. You have a hammer, a chisel and one steel drum. Nine people are waiting, and it won’t go round."
      </p>
      <div class="crowd">
        for household in Household.all { <Portrait household={household} year={first_year}/> }
      </div>
      <p class="story">
        "Decide who gets which piece. For thirty years the pieces will keep coming back, worn thin and full of news, to be patched or made into something else."
      </p>
      <SaveNotice/>
      <button class="primary" on.click={cut_open()}>
        <Icon name={icons.hammer}/> "Cut the drum open"
      </button>
    </div>
    <div class="drum"><Barrel unrolled={@unrolled}/></div>
  </main>
}
