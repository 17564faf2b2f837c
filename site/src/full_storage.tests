// Playing on while the browser refuses to save.
import test_tabs { BrowserTab, css, open_tab }
import ./helpers { open_game, text }

with test_tabs

const not_saved = "Your changes couldn't be saved on this device."
const lost = "This tab’s unsaved moves are lost, because another tab changed the game."

fn make_for(tab: BrowserTab, caller: Str) {
  for control in [caller, "Fill with thin", "Make it"] { tab.click(control) }
}

fn open_with_unsaved_tray() -> BrowserTab {
  tab = open_game([])
  tab.set_storage_full(true)
  make_for(tab, "Almaz tray · 12")
  expect tab.is_visible(not_saved)
  tab.click("Dismiss")
  expect not tab.is_visible(not_saved)
  tab
}

test "each move that can't be saved brings the message back, until one saves them all" {
  tab = open_with_unsaved_tray()
  make_for(tab, "Dawit plane · 3")
  expect tab.is_visible(not_saved) and tab.has_text(css("[aria-live], [role=alert]"), not_saved)
  tab.set_storage_full(false)
  make_for(tab, "Hirut lamp · 4")
  expect not tab.is_visible(not_saved)
  tab.reload()
  expect text(tab, "span.stock") == "77 in stock"
}

test "a tab with unsaved moves gives way to another tab's game, says so, and saves again" {
  first = open_with_unsaved_tray()
  first.set_storage_full(false)
  open_tab("/").click("Promise it")
  expect text(first, "span.stock, .promises li b") == "Almaz’s coffee tray | 96 in stock"
  expect first.is_visible(lost)
  make_for(first, "Dawit plane · 3")
  expect not first.is_visible(lost) and not first.is_visible(not_saved)
  first.reload()
  expect text(first, "span.stock, .promises li b") == "Almaz’s coffee tray | 93 in stock"
}
