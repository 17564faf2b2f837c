// Nine Lives of a Drum. SPEC.md has the brief, and README.md says how the code is laid out.
import icons { Icon }
import widgets/dialog
import widgets/tabs
import widgets/toasts
import widgets/tooltips
import ./art/picture { Outlines }
import ./bench
import ./game
import ./saving/this_tab
import ./screens { Screen }
import ./views/homes { Homes }
import ./views/lives { Lives }
import ./views/notice { SaveNotice }
import ./views/opening { Opening }
import ./views/register { Register }
import ./views/stall { Stall }

// Unless the player has agreed, the page drops no saved move but the one that Undo takes back.
claim before this_tab.replace_if_unchanged(shown, next) {
  dialog.confirm returned true or game.is_onward_or_one_back(shown, next)
}

claim never uses Storage.set except [this_tab.replace_if_unchanged]

view Page() {
  if game.is_drum_open and not opening.is_cutting { <Workshop/> } else { <Opening/> }
  <dialog.ConfirmDialog/>
  <toasts.ToastList/>
}

view Workshop() {
  <div class="page">
    <Masthead/>
    <SaveNotice/>
    <main>
      <tabs.Panel id="screens" class="screen">
        match screens.current {
          :stall => <Stall/>
          :households => <Homes/>
          :biography => <Lives/>
          :ledger => <Register/>
        }
      </tabs.Panel>
    </main>
    <Outlines/>
    <tooltips.Tooltips delay={600ms}/>
  </div>
}

view Masthead() {
  <header>
    <h1>"Nine Lives of a Drum"</h1>
    <tabs.Tabs
      id="screens"
      class="screens"
      aria-label="Screens"
      items={Screen.all}
      selected={screens.current}
      on.select={screens.open(value)}
    >
      view label(screen) { {screen.label} }
    </tabs.Tabs>
    <div class="tools">
      <button class="ghost" disabled={game.moves_played == 0} on.click={bench.undo()}>
        <Icon name={icons.undo_2}/>"Undo"
      </button>
      <button
        class="ghost icon"
        aria-label="Start again"
        data-tip="Start again"
        on.click={start_again()}
      >
        <Icon name={icons.rotate_ccw}/>
      </button>
    </div>
  </header>
}

action start_again() {
  skip if running

  if not await game.start_again() { return }
  bench.clear()
  screens.follow(none)
  screens.open(:stall)
}
