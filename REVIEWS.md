# Reviews

## 2027-01-08, at 420efb3

I found two bugs. Both are rare, and both were seen in the built page, in Chromium.

### Bug 1: after a failed save and a move in another tab, the first tab silently stops saving

1. Cut a new drum open, and fill the site's local storage with other keys, until it takes no more.
2. Make Almaz's tray. The page says "Your changes couldn't be saved on this device." Dismiss that.
3. Remove the other keys, so that there's room again.
4. Open a second tab, and press "Promise it" there. That's saved.
5. In the first tab, make Dawit's plane, let time pass to 2024, and reload.

**The right answer.** README.md says that all tabs share the one game, and that if another tab has
changed it, a click only shows the game as it now is and says that this wasn't done. Failing that,
the first tab should save its moves or say that it can't. Without step 4, the next move saves them
all.

**What it did.** The first tab went on with a game of its own, took every move up to the closing
screen, and showed no message. It saved none of them, though there was room. The reload opened in
1994, with 96 in stock and just the second tab's promise.

### Bug 2: "Send them away?" misses someone with a worn thing who could be handed a sound one

From a new drum, let time pass between these years, and do nothing else.

| Year | Make |
|-|-|
| 1994 | Dawit's plane from A2 to C2. Bekele's hinges from Lid 1, Lid 2, E6 and F6. Zemzem's stove from A3 to L3 and A4 to H4. Semhar's trunk from A1 to L1 and D2 to I2 |
| 2003 | Tsehay's hinges from B2, C2, A6 and Lid 3 |
| 2006 | Zemzem's hinges from E6 to H6, and then Hirut's stove by "Fill with thick" |
| 2009 | Almaz's stove, Dawit's tool chest and Tolosa's lorry, each by "Fill with thick" |

There's now no stock. Zemzem's hinges are back with four holes, and Tsehay has given back sound
ones, which would give three squares. Press "Let time pass".

**The right answer.** It should ask, and name Zemzem. README.md says that you're asked first if
anyone who's waiting could be served "by being handed one", and the ticket says the same. She can
be: take her hinges apart, and "Hand it on to Zemzem" appears and works. The question already counts
callers for whom something has to be taken apart first.

**What it did.** It asked nothing, and took both pairs apart. In 2012 the news was "Zemzem went
without". Undo gets the year back. One of some 8,500 random games came to such a pass.

### For the owner to decide

Each of these looks deliberate, but could hurt a player.

- **A promise that could be kept is broken with no question.** Promise Almaz's tray in 1994. In 1997
  make Hirut's tray and Gizaw's lorry, and let time pass. With 78 in stock and Almaz at the stall,
  nothing is asked, and it's 2000 and the promise is broken. Should the question name someone in the
  book who could be served now?
- **A promise is taken that no later year can keep.** Promise Dawit's plane in 1994, and time next
  stops in 1997, with the promise broken. The warning is the same as beside any other promise.
- **"Due back in time" counts metal that won't be.** Make Semhar's trunk in 1994, and Tsehay's
  counter says that 18 squares are due back in time for 2003. The trunk comes back in 2018.
- **"It should last" ignores busy years that lie ahead.** Zemzem's stove, by "Fill with thick" in
  1994, "should last, until 2001 at steady use". It's back with holes in 1999, a year short.
- **Full storage is announced just once.** Dismiss the message, and a whole game can be played with
  no other, and is gone after a reload. README.md's "two limits" on saving don't include this.

### What else I tried, and found right

- 18 random games to 2024 in the built page, against a separate model of README.md's rules: some
  1,700 moves, with 51 handings on, 128 undos and some reloads. I compared every square, the
  callers, forecasts, seams, offers, the order book, who the question names, lost years, endings,
  objects' pasts and the closing figures. So the proved rules were tried too.
- Double clicks and double taps on making, patching, taking apart, promising and handing on, 145 at
  each of three window sizes, and a held Enter. None played a second move.
- Chalking by mouse, keys and touch, with drags that leave the drum or are given up.
- The ledger's search, sorting and filters, with Undo, and picking each band on a finished chart.
- Two tabs, with a change while a question is open. Saves that are empty, cut short, of the wrong
  shape, or followed by 50,000 refused moves.

I tried no other browser, and no screen reader.
