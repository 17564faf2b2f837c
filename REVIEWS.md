# Reviews

Bugs 1 to 3 have since been fixed. So have three of the points for the owner: the promise that was
broken with no question, full storage being announced once, and the story that dropped an owner.

## 2027-01-08, at 420efb3

I found two bugs. Both are rare, and both were seen in the built page, in Chromium.

### Bug 1: after a failed save and a move in another tab, the first tab silently stops saving

1. Cut a new drum open, and fill the site's local storage with other keys, until it takes no more.
2. Make Almaz's tray. The page says "Your changes couldn't be saved on this device." Dismiss that.
3. Remove the other keys, so that there's room again.
4. Open a second tab, and press "Promise it" there. That's saved.
5. In the first tab, make Dawit's plane, let time pass to 2024, and reload.

**The right answer.** README.md says that all tabs share the one game, and that if another tab has
changed it, a click only shows the game as it now is and says that this wasn't done. Failing that,
the first tab should save its moves or say that it can't. Without step 4, the next move saves them
all.

**What it did.** The first tab went on with a game of its own, took every move up to the closing
screen, and showed no message. It saved none of them, though there was room. The reload opened in
1994, with 96 in stock and just the second tab's promise.

### Bug 2: "Send them away?" misses someone with a worn thing who could be handed a sound one

From a new drum, let time pass between these years, and do nothing else.

| Year | Make |
|-|-|
| 1994 | Dawit's plane from A2 to C2. Bekele's hinges from Lid 1, Lid 2, E6 and F6. Zemzem's stove from A3 to L3 and A4 to H4. Semhar's trunk from A1 to L1 and D2 to I2 |
| 2003 | Tsehay's hinges from B2, C2, A6 and Lid 3 |
| 2006 | Zemzem's hinges from E6 to H6, and then Hirut's stove by "Fill with thick" |
| 2009 | Almaz's stove, Dawit's tool chest and Tolosa's lorry, each by "Fill with thick" |

There's now no stock. Zemzem's hinges are back with four holes, and Tsehay has given back sound
ones, which would give three squares. Press "Let time pass".

**The right answer.** It should ask, and name Zemzem. README.md says that you're asked first if
anyone who's waiting could be served "by being handed one", and the ticket says the same. She can
be: take her hinges apart, and "Hand it on to Zemzem" appears and works. The question already counts
callers for whom something has to be taken apart first.

**What it did.** It asked nothing, and took both pairs apart. In 2012 the news was "Zemzem went
without". Undo gets the year back. One of some 8,500 random games came to such a pass.

### For the owner to decide

Each of these looks deliberate, but could hurt a player.

- **A promise that could be kept is broken with no question.** Promise Almaz's tray in 1994. In 1997
  make Hirut's tray and Gizaw's lorry, and let time pass. With 78 in stock and Almaz at the stall,
  nothing is asked, and it's 2000 and the promise is broken. Should the question name someone in the
  book who could be served now?
- **A promise is taken that no later year can keep.** Promise Dawit's plane in 1994, and time next
  stops in 1997, with the promise broken. The warning is the same as beside any other promise.
- **"Due back in time" counts metal that won't be.** Make Semhar's trunk in 1994, and Tsehay's
  counter says that 18 squares are due back in time for 2003. The trunk comes back in 2018.
- **"It should last" ignores busy years that lie ahead.** Zemzem's stove, by "Fill with thick" in
  1994, "should last, until 2001 at steady use". It's back with holes in 1999, a year short.
- **Full storage is announced just once.** Dismiss the message, and a whole game can be played with
  no other, and is gone after a reload. README.md's "two limits" on saving don't include this.

### What else I tried, and found right

- 18 random games to 2024 in the built page, against a separate model of README.md's rules: some
  1,700 moves, with 51 handings on, 128 undos and some reloads. I compared every square, the
  callers, forecasts, seams, offers, the order book, who the question names, lost years, endings,
  objects' pasts and the closing figures. So the proved rules were tried too.
- Double clicks and double taps on making, patching, taking apart, promising and handing on, 145 at
  each of three window sizes, and a held Enter. None played a second move.
- Chalking by mouse, keys and touch, with drags that leave the drum or are given up.
- The ledger's search, sorting and filters, with Undo, and picking each band on a finished chart.
- Two tabs, with a change while a question is open. Saves that are empty, cut short, of the wrong
  shape, or followed by 50,000 refused moves.

I tried no other browser, and no screen reader.

## 2027-01-08, a second review, at 5a53c77

I looked where the review above didn't, and found one small bug, which loses nothing. I saw it in the
built page, in Chromium. The code hasn't changed since that review, so its two bugs are still open.

### Bug 3: a drag that never ends leaves chalk that can't be used or rubbed out

1. Cut a new drum open. With Almaz at the counter, press the mouse on A1, drag to L1, and hold it.
2. Press Shift+Tab ten times, to reach "Workshop", and then the right arrow, which opens Households.
3. Let go of the mouse, and click "Workshop".
4. Click "Make it", and then "Rub out".

**The right answer.** Either the drag counts, and "Make it" makes the tray, or it's given up, as with
Escape, and nothing is chalked. "Rub out" should leave no chalk.

**What it did.** A1 to L1 were chalked, and the counter said "12 of 12 squares chalked" and "It should
last". Both buttons were enabled, but neither did anything, and there was no message. The chalk also
showed for other callers: Dawit had A1 to C1. The next click on the drum cleared it.

Few players would press those keys. But both buttons are just as dead, with no change of screen, if
the page is never told that the mouse was let go. The chalk then follows the pointer with no button
held. I simulated that by leaving out the release. A context menu that opens during a drag might do
the same, but I couldn't try one here.

### For the owner to decide

- **A square's story drops the first owner of a thing that was handed on.** After the ticket's case 1,
  Lid 3 reads "Gizaw's loom lamp, since 1994". He got it in 1997, and Hirut isn't named until the lamp
  itself is picked. README.md says that the name changes, but with that year it reads as untrue.
- **Tab goes to things that can't be seen on a zoomed chart.** Zoom in once on a finished biography,
  and tab through its objects. The chart doesn't follow, and 18 of 33 were out of the frame when they
  had the focus.
- **A browser that's killed does lose moves**, as README.md warns. I made seven in 25 seconds, and
  killed it. It opened with just the first, and no notice.

### What else I tried, and found right

- Stale drawing. In six random games, I compared the open page with a fresh load of the same save
  361 times: after moves, after Undo on each screen, and after the whole save was swapped under each
  screen. Nothing that a player sees differed, and the console had no errors.
- Real old saves. I built the page as it was before handing on (987c885) and before the order book
  (f6082e8), played three games in each, and opened them in today's page at 41 points. Each opened as
  README.md says, and none was rewritten.
- Double clicks and double taps on "Send them away", "Keep working", "Close for the year", "Next" and
  "Fill with thick", and double clicks on "Fetch a new drum". None played a second move, even where
  "Close for the year" took the place of "Next". A held Enter on Undo takes back one move.
- Storage that's blocked, where the game goes on and says that it can't be saved. Storage that's
  cleared from another tab, Back after another tab has moved, a frozen tab with unsaved moves, and a
  reload while the drum unrolls.
- All four screens at ten window sizes from 320 to 2560 pixels wide, two with large text. Every
  control could be reached, but at 390 pixels with large text, Tsehay's bands on the chart can be
  covered, and the closing screen is 17 pixels too wide. I also looked at the Workshop in dark mode
  and in forced colours.
- Picking and panning on a zoomed chart, two fingers on the drum, the ledger's four pages against the
  drum, and searching it with a plain apostrophe.
- A game near its end, with the processor slowed six times. It loaded in about two seconds, and the
  slowest screen, Households, opened in 1.6.
- I read every household's story against its forks, ages and circumstances.

I too tried no other browser, and no screen reader.
