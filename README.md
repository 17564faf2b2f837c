# Nine Lives of a Drum

You're a metalworker in Merkato, Addis Ababa, in 1994. You have one steel drum of 96 squares, and
nine households want 106. You decide who gets which piece. For thirty years the pieces come back,
worn and with news, to be patched or remade. The households are invented, though much of what
happens to their city is real.

    stet run --watch    # serves it at http://127.0.0.1:8080, and needs Node 22.15 or later
    stet test           # some of the page's tests need Chromium
    stet prove

It's written in Stet, whose pages are experimental. This one has only been tried in Chromium.

## How to play

- **Workshop.** Pick a caller, and chalk their squares by clicking or dragging on the drum, or with
  the arrow keys and Space. Make the thing, patch it or take it apart. Then let time pass, which
  skips to the next year in which somebody calls. Anyone who's still waiting goes without, and
  whatever is left on the bench is taken apart.
- **Households** has each family's story. Its second order depends on how its first one ended.
- **Biography** draws each square as a thread. Pick a square or an object to find it on the drum.
- **Ledger** lists where every square is.

There are 35 orders in a game, and with care a square can live nine lives. The game is saved in the
browser, and Undo goes back any number of moves.

## The rules

1. **Every square is always in one object, in stock or recorded as waste.** A square that's cut out
   of an object loses 0.02 mm, and is waste if that leaves 0.30 mm or less.
2. **Objects come back according to their wear and their owners' circumstances.** A square wears by
   its object's kind and its place in it, and the thickest go where the wear is hardest. Each seam
   adds 4%, and busy years double it. An object comes back when a square is down to 0.30 mm, or when
   it's no longer needed. An owner in hard times puts up with a hole, and one who's out of the
   country neither uses the thing nor brings it back. What's needed until 2024 is kept for good.
3. **A remade object keeps the history of all its parts.** History is kept on the squares, and an
   object's past is read from them.

## What's proved

These are claims in site/src/rules/, and hold for any sequence of moves.

- There are always 96 squares, each in one place, and the tally of them adds up. An object has
  exactly as many as its kind takes, and none once it's taken apart.
- An object is made of just the squares that the ledger is given, and only if they're all in stock.
  A patch leaves no hole. Only what's on the bench can be taken apart.
- Stock is never worn through, and waste always is.
- No move erases any of a square's history, makes it thicker or brings it back from the waste.
- In a year, each square that's in use loses its yearly wear, down to nothing at most, and no other
  square loses anything. Each object that's in use then comes back, stays out or is kept, as rule 2
  says.

## What's only tested

- The figures for yearly wear, flattening and wearing through, the counting of seams, and putting
  the thickest squares first.
- Each household's circumstances, who calls in which year, how the stories branch, and the news.
- That the forecast names the year in which a thing really comes back, at steady use.
- Reading an object's past from its squares, and the layout of the biography.
- Everything that the page shows and does, including chalk, saving and Undo.

## The code

In site/src/, rules/ has the drum, the ledger and the moves, story/ has the words, art/ has the
drawings, and views/ has the screens. The page's state is in game.stet, bench.stet and screens.stet.
Only the moves are saved, so changing the wear or the orders can cut a saved game short, at the
first move that no longer fits.

The page uses Stet's look, icons, tabs, dialog, tooltips, data_table and zoomable. It leaves out:

- tree_view, since pieces merge as well as branch, so the biography isn't a tree.
- undo, since dropping the last saved move does the same, and works after a reload.
- toasts, since the result of each move stays on the counter to be read.
- shortcuts, since the only keys belong to whichever control has the focus.
