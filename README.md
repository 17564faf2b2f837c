# Nine Lives of a Drum

This is a game on a web page, about where a piece of metal goes. You're a metalworker in Merkato,
Addis Ababa, in 1994. You have one steel drum of 96 squares, and nine households want 106. You
decide who gets which piece, and for thirty years the pieces come back, worn and with news, to be
patched or remade. There are 35 orders in a game, and with care a square can live nine lives. The
households are invented, though much of what happens to their city is real.

## Running it

The page is written in Stet, and needs Node 22.15 or later. Some of its tests need Chromium.

    stet run --watch    # serves the page at http://127.0.0.1:8080
    stet test           # runs the tests
    stet prove          # proves the claims

## How to play

In the **Workshop**, you pick a caller and chalk squares for them, by clicking or dragging on the
drum, or with the arrow keys and Space. You can make a thing, promise it, patch it, hand it on or
take it apart, and then you let time pass. A caller with two errands has a tag for each, and a key
under the drum explains its marks. **Households** tells each family's story. **Biography** draws
each square as a thread, and finds on the drum any square or object that you pick, by a click, Enter
or Space. **Ledger** lists where every square is.

Try this with a new drum.

1. Press "Cut the drum open", and pick Dawit, who wants a toy plane. Chalk A1, B1 and C1. The
   counter says "It should last, until 1999 at steady use." Press "Make it".
2. Press "Let time pass", and then "Send them away". It's now 1997, and Dawit has outgrown the plane
   and brought it back. Press "Take it apart". A1 was the nose, and has gone from 0.80 mm to 0.45.
3. Pick Gizaw, who wants a toy lorry. Chalk A1 to F1, and press "Make it".
4. Open the Biography, and pick A1 on the drum. It has had 2 lives, as Dawit's toy plane from 1994
   to 1997, and as Gizaw's lorry for Chencha since 1997.

## Rules that must always hold

1. Every square is in one object, in stock or recorded as waste.
2. Objects come back according to their wear and their owners' circumstances.
3. A remade object keeps the history of all its parts.
4. A square's story names just the owners that it had, in order, each for the years that they had
   it.
5. Every promise is exactly one of waiting, kept or broken. At most three are waiting, and whoever
   is waiting and in the country is at the stall.
6. Handing on changes no square's thickness, and leaves the counts of stock, objects and waste as
   they were.
7. A thing that's made, patched or handed on in a busy year gets its next hole no sooner than the
   forecast's year "at this pace" and, if it stays in use, no later than its year "at steady use".
8. The page drops no saved move unless you undid it or agreed.
9. Whenever the browser refuses to save a move, the page says so.
10. A game that an earlier version saved opens with the same year, squares and orders. Everything
    else about it is worked out from its moves, by the rules below.

## The other rules

### Wear

A square wears by its object's kind and its place in it, and the thickest squares go where the wear
is hardest. Each seam adds 4% to the wear, and a busy year doubles it. A square that's down to 0.30
mm is a hole, and a patch replaces each hole with a square from stock. A square that's cut out of an
object loses 0.02 mm, and is waste if that leaves 0.30 mm or less.

A thing comes back when it has a hole, or when it's no longer needed. An owner in hard times puts up
with a hole, and one who's abroad neither uses the thing nor brings it back. Whatever is needed
until 2024 is kept for good.

The counter forecasts a thing's first hole at steady use. If the household is busy this year, it
also gives the year at this pace, as if the busy years never ended. The thing "should last" if it
does at both paces, "will wear through early" if it does at neither, and otherwise "may". Years that
are covered only at steady use are amber.

### Chalk

A drag counts only if you finish it. Escape gives it up and leaves the chalk as it was. So does
moving the focus, leaving the screen, or a release of the mouse that the page never hears.

### Letting time pass

Time skips to the next year in which somebody calls who isn't in the order book. Whatever is left on
the bench is taken apart, and anyone who's still waiting without a promise has to do without.

The page first asks "Send them away?" if that would let down someone at the stall who could be
served. They could be served from stock, from the other things on the bench, or by being handed a
thing, even if their worn one had to be taken apart first. The question names those without a
promise as "Still waiting". It names someone in the order book only if their promise would be broken
when time next stops.

### The order book

"Promise it" puts a caller who's asking for a thing into the order book, and uses no metal. It's
refused, and the counter says why, if they're there already, if the need ends next year, if the
order book is full, or until their worn thing has been taken apart. Otherwise the counter warns that
time won't stop for a promise. It also counts the squares that are "due back in time", which are
those in use for needs that end before this one, leaving out owners who are abroad.

Hard times don't keep a promised caller away. Making their thing or handing one on to them keeps the
promise. If the need ends first, the promise is broken, and the market talks of it. Either frees the
place, but nobody can be struck out, and no need is extended. If the thing wears out, the order can
be promised again, and that counts as another promise.

### Handing on

A thing that has been given back with no hole can go straight to a caller who's asking for its kind.
The counter offers it to each of them, with the forecast for their household, or says that a hole is
why it can't. A caller with a worn thing isn't asking until that's taken apart.

It's the same thing with a new owner. It keeps its seams, its squares keep their places and gain no
life, and "Things made" doesn't go up. It can be patched and handed on again. For the new household
it's as good as having it made. Their chapter says whom it came from and when, and its picture
there, and what they make of it, go by its thickness on that day.

The thing takes the new order's name from then on. The lists of what metal once was, or went on to
be, show it once, and name everyone who had it while any of the shared squares was in it. "Kept for
good" names just the keeper. On the chart, its threads cross to the new household's lane, and its
band in either lane picks it.

### Lost years and endings

An order's years run from the year it's placed up to, but not including, the year it's needed until.
A year is lost at once if the thing had a hole as it began, even abroad, and even if that's then
mended. It's also lost, once it has passed, if the household had no thing when its work was done. A
year is lost only once, remaking doesn't reset the count, and each household's count is its own.

An order is **seen through** if the household had the thing when the need ended, and fewer than a
third of its years were lost. They **got by** if they had it but lost a third or more, and they
**went without** if they didn't have it. A household's second order depends only on whether it went
without its first.

### Saving

The game is saved in the browser, and Undo goes back any number of moves. "Start again" always asks
first, and only once.

A save with a move that the rules refuse opens just before that move, and every screen says how many
of its moves could be played. Any move or Undo then asks first, in a single question, and says how
many would be lost. A save that can't be read brings up the opening screen, which says so, and "Cut
the drum open" asks before replacing it. Until you agree, either kind stays exactly as it was
stored.

All tabs share the one game. If another tab has changed it behind your back, your click or your
answer only shows you the game as it now is, and says that this wasn't done.

If a move can't be saved, the game goes on in that tab. Once there's room, the next move saves them
all, even if you made the room by clearing the site's storage. If another tab changes the game
meanwhile, the saved game wins, and this tab says that its unsaved moves are lost, as soon as it
hears or you try a move. These messages go when you dismiss them or at your next move, though one
that isn't saved brings its own.

## Limits

- A reload loses any chalk.
- While the browser's storage is full or blocked, moves aren't saved, and a reload loses them.
- A browser that's killed may lose its last minute of moves.
- The forecast doesn't know of busy years that lie ahead, so a thing that "should last" may not.
- "Due back in time" doesn't know of an owner who is yet to leave the country.
- A promise is taken even if time won't stop for it, as with Dawit's plane in 1994. There's no
  warning for one that's doomed but won't yet be broken when time next stops.
- On a zoomed chart, Tab goes to objects that are out of the frame.
- On a screen 390 pixels wide with large text, the zoom buttons can cover Tsehay's bands on the
  chart, and the closing screen is a little too wide.
- Stet's pages are experimental. This one has only been tried in Chromium, and with no screen
  reader.

## What's proved, and what's only tested

The claims are in site/src/rules/ and site/src/app.stet, and hold for any sequence of moves.

| Subject | This is proved | This is only tested |
|-|-|-|
| Squares and moves | Rule 1 holds. Each move is allowed just when the rules say, and a refused one changes nothing. Replaying a save's moves never crashes or hangs. | The drum's thicknesses are right, and the chalk works. |
| Wear and time | Rule 2 holds, with the arithmetic under "Wear". Time stops in the first year in which somebody calls who isn't in the order book, or else in 2024. | The seams are counted rightly, and each kind's figures, the orders and the households' circumstances are as intended. |
| History | Rule 3 holds. Rule 4 holds for the owners and years that the ledger's events record. | Those events match who really had what, and owners are named in order. |
| Promises and handing on | Rules 5 and 6 hold, and a thing is offered to just those who may have it. | The squares due back, the reasons for a refusal and the names in "Send them away?" are right. |
| Lost years | They're counted from the ledger's events as described, and give the right ending. | Whole games agree with an onlooker's count. |
| The forecast | Rule 7 holds, so long as the thing's seams stay the same. | The seams do stay the same, the forecast is of the thing that's chalked, and the verdicts and the other households' forecasts are right. |
| Saving | Rule 8 holds this far: unless you've just said yes to some question, the page only tries to save a game that has every move that was shown, or all but the last, and never over an unreadable save. | You're asked the right question, only Undo goes back a move, rules 9 and 10 hold, and tabs stay in step. |

Everything else is only tested, including the news and all that the page draws. Only the moves are
proved not to crash, so a slip elsewhere could still blank part of the page. The proofs about saving
and about when time stops trust the page's runtime to behave as Stet's experimental model says.

## The code

Everything is in site/src/, and most tests are beside what they test.

- **rules/** has the ledger, the moves and what follows from them. Squares belong to an object, and
  an object has a *tenure* for each order that it has met. Endings, promises and lost years are read
  from the tenures.
- **game.stet** has the game that the views read, **bench.stet** the work in hand, **screens.stet**
  the open screen, and **questions.stet** what the player is asked.
- **saving/** keeps the game in the browser. Only the moves are saved, so changing the wear or the
  orders can leave a save that doesn't fit.
- **story/** has the words, **art/** the drawings, and **views/** the screens. A fork in a story has
  to follow an order that's placed in every game, or `stet prove` fails.

The page uses Stet's look, icons, tabs, dialog, toasts, tooltips, data_table and zoomable. It
doesn't use data_table for the order book or the offers, which are short and have nothing to sort.
It leaves out tree_view because pieces merge as well as branch, undo because dropping the last saved
move does the same and outlasts a reload, and shortcuts because its only keys belong to the focused
control.
