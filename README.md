# Nine Lives of a Drum

You're a metalworker in Merkato, Addis Ababa, in 1994. You have one steel drum of 96 squares, and
nine households want 106. You decide who gets which piece. For thirty years the pieces come back,
worn and with news, to be patched or remade. The households are invented, though much of what
happens to their city is real.

    stet run --watch    # serves it at http://127.0.0.1:8080, and needs Node 22.15 or later
    stet test           # some of the page's tests need Chromium
    stet prove

It's written in Stet, whose pages are experimental. This one has only been tried in Chromium.

## How to play

- **Workshop.** Pick a caller, and chalk their squares by clicking or dragging on the drum, or with
  the arrow keys and Space. Make the thing, promise it, patch it, hand it on or take it apart. Then
  let time pass, which skips to the next year in which somebody calls who isn't in the order book.
  Anyone who's still waiting without a promise goes without, and whatever is left on the bench is
  taken apart. You're asked first if any of them could be served, from stock, from the other things
  on the bench, or by being handed one, even if their worn one has to be taken apart first. Someone
  with two errands is one figure with two tags. The bench has a key, and on a phone a bar keeps the
  chalk count, the verdict and the button in view.
- **Households** has each family's story, with each order's years. Its second order depends on
  whether it went without its first.
- **Biography** draws each square as a thread, through the households, the stock and the waste. Pick
  a square or an object, by a click, Enter or Space, to find it on the drum.
- **Ledger** lists where every square is.

Escape gives up a drag, and leaves the chalk as it was. So does anything else that cuts one short:
moving the focus, leaving the Workshop, or a release of the mouse that the page never hears.

The counter forecasts a thing's first hole at steady use. If its household is busy this year, it
also gives the year "at this pace", as if every year from now on were busy, so it doesn't give away
when the busy years end. The thing "should last" if it does at both paces, "will wear through early"
if it does at neither, and otherwise "may". In the row of years, those that are covered only at
steady use are amber. **A thing that's made, patched or handed on in a busy year gets its next hole
no sooner than the year at this pace and, if it stays in use, no later than the year at steady
use.**

There are 35 orders in a game, and with care a square can live nine lives.

## The order book

"Promise it" puts a caller who's asking for a thing into the book, whatever the stock. It's a move
that uses no metal. It's refused, and the counter says why, if they're in the book already, if the
need ends next year, if the book has three orders, or until their worn thing has been taken apart.
Beside it are the squares that are due back in time: those in things now in use whose needs end
before this one, leaving out owners who are abroad now.

Whoever is in the book calls whenever time stops, even in hard times, but not from abroad. They
never stop time themselves. Making the thing, or handing one on to them, keeps the promise. If the
need ends first, the promise is broken, they went without, and the market talks of it. Either frees
the place. Nobody can be struck out, and no need is extended. An order whose thing has worn out can
be promised again, which counts as another promise. A promise is taken even if time won't stop again
before the need ends, as with Dawit's plane in 1994. It can then only be kept that same year. So
wherever "Promise it" can be pressed, the counter says that time won't stop for a promise.

"Send them away?" names as "Still waiting" only those without a promise. It leaves out the order
book, with one exception: someone who's at the stall and could be served now, when letting time pass
now would break their promise. For each of them it says "Your promise to Almaz would be broken", and
it's asked even if nobody else is waiting. So there's no warning for someone who'll be abroad when
time next stops, if their need won't have ended by then.

**Every promise is exactly one of waiting, kept or broken, at most three are waiting, and whoever is
waiting and in the country is at the stall.**

## Handing on

A thing that has been given back with no hole can go straight to a caller who's asking for its kind.
Its counter has a button for each of them, with the year they need it until and the forecast for
their household. If it has a hole and somebody is asking, the counter says that the hole is why it
can't. A thing that its owner still needs is never offered, and a caller with a worn thing isn't
asking until that's taken apart.

Handing on is a move that takes no stock or chalk. Nothing is cut, so each square keeps its place,
and the seams stay. It's the same thing with a new owner: its squares gain no life, "Things made"
doesn't go up, and it can be patched and handed on again. For the new household it's as good as
having it made, and their chapter says whom it came from, and when. Their picture of it, and what
they make of it, go by its thickness on that day. Each household's lost years and ending are its
own. Someone in the order book can be handed a thing.

The thing takes the new order's name from that year on. **A square's story names just the owners
that it had, each for the years that they had it,** in order, and under the thing's name at the
time. "Its metal was once", "It went on to be" and "This metal was once" list a thing once, and name
everyone who had it while any of the shared squares was in it. "Kept for good" names just the
keeper. On the biography's chart, a thing's threads cross to the new household's lane, and the band
in either lane picks the one thing.

**Handing on changes no square's thickness, and leaves the counts of stock, objects and waste as
they were.**

## Lost years

An order's years run from the year it's placed up to, but not including, the year it's needed until.
One is lost if the thing had a hole as that year began, mended then or not, or if the household had
no thing when that year's work was done. The first kind counts at once, even abroad, and the second
once the year has passed. A year is lost only once, and remaking doesn't reset the count.

| Ending | When the need ended | Next order |
|-|-|-|
| seen through | They had the thing, and fewer than a third of its years were lost | The first side of the fork |
| got by | They had it, but a third or more were lost | The same |
| went without | They didn't have it | The other side |

## Saving

The game is saved in the browser, and Undo goes back any number of moves. **The page drops no saved
move unless you undid it or agreed.** A game from before the order book opens with the same year,
squares and orders. Its lost years are counted too, so an order that was seen through may now have
got by. **A game from before things could be handed on opens just as it did.**

- **A save with a move that the rules refuse** opens just before that move, and every screen says
  how many of its moves could be played. You can look and chalk. Making, promising, patching,
  handing on, taking apart, letting time pass and Undo each ask first, and say how many unplayed
  moves would be lost. If callers are waiting too, the same question names them. "Start again" asks
  once, as it always does.
- **A save that can't be read** brings up the opening screen, which says so. "Cut the drum open"
  asks before replacing it.
- Until you agree, either kind stays exactly as it was stored, even if it came from another tab.
- **All tabs share the one game.** If another has changed it behind your back, your click or your
  answer does nothing but show you the game as it now is, and say that this wasn't done. That
  message goes at your next move, or when you dismiss it.
- **Whenever the browser refuses to save a move, the page says so.** The game goes on in that tab.
  Once there's room, the next move saves them all, and the message goes. That's so even if the room
  was made by clearing the site's storage.
- If another tab changes the game meanwhile, the saved game wins. This tab shows it as soon as it
  hears, or else when you next try a move, and says that its own unsaved moves are lost. That
  message also goes at your next move.

There are three limits. A reload loses any chalk. While the browser's storage is full or blocked,
moves aren't saved, and a reload loses them. A browser that's killed may lose its last minute of
moves.

## The rules

1. **Every square is always in one object, in stock or recorded as waste.** A square that's cut out
   of an object loses 0.02 mm, and is waste if that leaves 0.30 mm or less.
2. **Objects come back according to their wear and their owners' circumstances.** A square wears by
   its object's kind and its place in it, and the thickest go where the wear is hardest. Each seam
   adds 4%, and busy years double it. An object comes back when a square is down to 0.30 mm, or when
   it's no longer needed. An owner in hard times puts up with a hole, and one who's out of the
   country neither uses the thing nor brings it back. What's needed until 2024 is kept for good.
3. **A remade object keeps the history of all its parts.** History is kept on the squares, and an
   object's past is read from them.

## What's proved

These are claims in site/src/rules/ and site/src/app.stet, and hold for any sequence of moves.

**Saving**

- Unless you've just said yes to a question, the page only tries to save a game that has every move
  of the one that was shown, or is that game one move earlier. Nor does it try to replace an
  unreadable save without a yes.
- Any question counts for that, even "Send them away?". That you're asked the right one, that your
  move really is saved or you're told that it isn't, and that tabs stay in step are only tested.

**Rule 1, and the moves**

- There are always 96 squares, each in one place, and the tally of them adds up. An object has just
  the number of squares that its kind takes, no two in the same spot, until it's taken apart.
- Stock is never worn through, and waste always is. No move makes a square thicker or brings it back
  from the waste.
- Making is allowed just for a caller who's asking, and patching just for a worn thing on the bench,
  each with the right number of different squares from stock. Anything on the bench can be taken
  apart, and nothing else can. Time can pass until 2024. A move that's refused changes nothing.
- The chosen squares are the ones that go in, with the thickest where the wear is hardest. A patch
  replaces every hole, and the holes become waste. A square that's cut out loses 0.02 mm, and is
  waste just when that leaves 0.30 mm or less.
- Making, patching and taking apart change no other square, no other object, and not the year.
- An object only ever fills orders for its own kind of thing, and one at a time.
- Working out a game from its saved moves never crashes or hangs, whatever the moves are.

**Rule 2**

- Each year, a square that's in use wears by the figure for its kind of object and its place in it.
  Each seam adds 4%, a busy year doubles it, and there's no wear while its owner is away. The loss
  is rounded down to a micron, and no square goes below zero. No other square wears.
- Each object that's in use then comes back, stays out or is kept, as rule 2 says. It's marked "used
  with a hole" just when it stays out with one in hard times.
- Letting time pass takes apart what's on the bench, and nothing else. It stops in the first year in
  which something comes back or somebody calls who isn't in the order book, or else in 2024.
- Everything on the bench has a caller who says why, and no caller waits with a thing that isn't on
  the bench.
- An order is placed once its year has come, unless the household's story took the other side of a
  fork. They ask for the thing in that year, and again if it's taken apart while they still need it.
- Nobody calls without a reason: a new order, a thing that came back or was worked on this year, or,
  if they're in the country, an order in the book.
- An order's ending is dated by the year in which its thing was given back or kept, or else by the
  year in which the need ran out.

**The order book**

- Every promise is exactly one of waiting, kept or broken. At most three are waiting, and whoever is
  waiting and in the country is asking at the stall.
- Promising is allowed just for a caller who's asking and isn't in the book, whose need ends after
  next year, while fewer than three are waiting. It adds that one promise, and changes no square, no
  object and not the year. No other move adds a promise or removes one.
- A promise that's waiting is kept just when its thing is made or one is handed on to them, and
  broken just when the need ends first. Either is final.

**Handing on**

- It's allowed just for a thing that has been given back and has no hole, to a caller who's asking
  for its kind. The counter's list of offers has just those callers.
- It leaves every square just as it was, in thickness, place and history. So the counts of stock,
  objects and waste stay the same, and no square gains a life.
- It adds no object, and changes no other object and not the year. The thing is then in use for the
  new order, with no hole recorded against it, and that caller is no longer asking. The ledger
  records the year, and whose it was.
- The old owner's need had already ended. They still count as having had the thing when it did.
- Anyone who's offered a thing counts as someone who could be served. So does anyone with a worn
  thing, while a sound one of its kind has been given back. Who "Send them away?" goes on to name,
  and which promises it warns of, are only tested.

**Lost years**

- A year is recorded against a thing in use just when it begins with a hole in that thing, even
  abroad.
- An order loses one of its years just when that year was recorded against the thing that it had
  then, or has passed and ended with no thing. No year is counted twice. Whether it had a thing is
  read from the ledger's events, and that those match who really had what is only tested.
- An order that ends with the thing is seen through just when fewer than a third of its years are
  lost, and otherwise got by. None has an ending before its need is over.

**The forecast**

- It gives a year "at this pace" just when the household is busy this year. If that thing stays in
  use with the same seams, its next hole comes no sooner than that year, and no later than the year
  at steady use, whenever the busy years end.
- The forecast for a household that isn't busy is only tested, and doesn't allow for busy years that
  lie ahead. Verdicts such as "It should last" are only tested too.

**Rule 3**

- A square's history gains one step, with the year, the place and its thickness, when it goes into
  an object or is cut out of one. No step is ever changed or erased.
- "Its metal was once" and "It went on to be" list every object that any of an object's squares has
  been in before or since, however far back, and no other. Its patches, and the holes that were cut
  from it, count among its squares. Each object is listed once, from the oldest, with the right
  number of squares.
- "This metal was once", at the counter, does the same for the squares in the picture. Those are the
  chalked squares and the ones in the caller's object. A hole may be left out once there's some
  chalk, and so may chalk if there's more than the job takes.
- A square's story lists each of its lives in order, with its years. Picking an object finds just
  the squares that have ever been in it.
- A life names an owner for a year just when the square was in that thing, and the thing was theirs,
  once that year's work was done. Nobody is said to have a square still unless they do. The three
  lists name just those who had a thing in a year when one of the shared squares was in it.
- Whose a thing was in each year is read from the ledger's events. That those match who really had
  it, and that owners are named in order, are only tested, against an onlooker who notes whose each
  square is after every move.

**Where the proofs stop**

- They cover the answers that the rules give. That the page asks about the right caller, chalk or
  object, and draws the answer rightly, is only tested.
- They take the number of seams, each kind's figures, each household's circumstances and the list of
  orders as given. They need each fork to follow an order that's placed in every game, so a story
  with a fork straight after another would fail `stet prove`.
- Only the moves are proved not to crash. For the counter, lost years and the biography, it's proved
  that an answer is right if there is one. A slip there, or in a view, could still blank part of the
  page.
- The rule on saving, and the one that time skips no year in which it should stop, also trust the
  page's runtime to behave as Stet's experimental model says.

## What's only tested

- The drum's thicknesses, each kind's figures, the list of orders, and each household's
  circumstances in every year. The tests have a second copy of each.
- The counting of seams, against a plain model, and against the cuts that a game's moves make.
- That what's needed until 2024 is a keepsake, that a game has 35 orders, each asked for in its own
  year, and that the bench is empty at the end.
- That replaying a game's moves gives the same ledger, and that 20 games from before the order book
  have the year, squares and orders that they had then, after every move. So do 12 from before
  things could be handed on, along with their callers, promises, lost years, endings and news, and
  12 with handing on, along with each square's lives.
- The squares that are due back in time, the reason that's given for refusing a promise, and that a
  broken promise ends in "went without".
- The lost years and the endings of whole games, against an onlooker who counts them year by year.
- The forecast's three verdicts, and that a thing's seams stay as they are while it's in use, so
  that its holes in a real game come between the forecast's two years.
- The forecast for a household that isn't busy, that a forecast is of the thing that's chalked,
  where each square sits in the preview, what taking a thing apart would give, who could still be
  served with metal, that nobody else is counted, how an object looked when new, and the list of
  keepsakes. These are compared with what really happens in 20 careless games.
- That the forecast beside an offer is the one for that household, what a chapter says and draws of
  a second-hand thing, and when the counter gives a hole as the reason.
- The news, how thickness changes a story, and the layout of the biography, the street and the
  phone's bar.
- The rest of saving: that just what was clicked is saved, that only Undo goes back a move, that the
  questions and notices say the right thing, and that a save is left alone if it's no longer the one
  that was shown. Full storage and other tabs' saves are tried in random orders, against a model.
- Everything else that the page shows and does, including chalk.

## The code

In site/src/, rules/ has the drum, the ledger, the moves, the order book and the lost years, story/
has the words, art/ has the drawings, and views/ has the screens. The page's state is in game.stet,
bench.stet and screens.stet. In the ledger, squares belong to an object, and an object has a tenure
for each order that it has met. Endings, promises and lost years are read from the tenures. Only the
moves are saved, so changing the wear or the orders can leave a save that doesn't fit.

The page uses Stet's look, icons, tabs, dialog, toasts, tooltips, data_table and zoomable. It leaves
out:

- data_table for the order book and a thing's offers, which are short lists with nothing to sort or
  filter.
- tree_view, since pieces merge as well as branch, so the biography isn't a tree.
- undo, since dropping the last saved move does the same, and works after a reload.
- shortcuts, since the only keys belong to whichever control has the focus.
