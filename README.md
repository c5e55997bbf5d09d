# Woven from the Back

This page is for someone who would like to weave a tapestry. You paint on a loom, and watch your
strokes become rows of yarn. Like many weavers, you work from the back, and see the front only when
you cut the work down. The page then lists the yarn that it took, and can guide you through weaving
it on a real loom.

## The weaving words

- A **warp** is one of the loom's upright threads. Yarn goes over and under the warps in **rows**,
  and a **crossing** is where one row meets one warp. The loom has 64 warps, counted from the left,
  and 72 rows, counted from the bottom.
- A **bobbin** holds one length of yarn, and weaves one patch of color. Its trip across the patch in
  one row is a **pass**, and its two loose ends are its **tails**. It **floats** where it lies loose
  on the way to its next pass, and it **wraps** a warp by going once around it.
- A **seam** is where two colors meet along a vertical line. Their yarns turn back there, which
  leaves an opening called a **slit**.
- A **hook** closes a seam for one row, by looping the two yarns around each other. The **slit
  limit** is the most rows that a slit may run for.
- The **hems** are rows 1 to 3 and 70 to 72.

## Running it

The page is written in Stet, and has no server of its own. You need Stet and Node 22.15 or later,
and the tests also need Chromium. Stet's pages are experimental, and this one has only been tried in
Chromium.

    stet run --watch                  # serves the page, and prints its address
    stet prove --thorough             # proves the claims
    stet test --thorough --scripts    # runs the tests

Open that address, and try this with the yarn and the limit that a first visit has, Madder red and
4.

1. Press *Start from*, and choose *Plain cloth*.
2. Pick the *Box* tool, and drag from warp 11 in row 21 to warp 15 in row 30. The caption under the
   magnifier, or **loupe**, says which row and warp you're pointing at.
3. Press *Cut it down*. The page shows 32.97 m of yarn, 3 bobbins and 4 hooks.

## The rules

A rule is proved only where this says so, and then it holds for every painting and every limit. The
other rules are only tested. The files that are named here are in site/src/weaving.

### Painting

Pick a yarn and a tool, and drag on the loom. When you let go, a bobbin weaves the stroke from the
bottom up. What isn't painted is woven in undyed wool. Words come out reversed on the front, so
write them backward or press *Mirror*. The keyboard can paint too, and the **?** button lists the
keys.

- It's proved, in cartoon.stet, that painting some crossings gives them the chosen color, and
  changes no others.
- Undo goes back 200 changes to the painting. It starts afresh after a reload, or when another tab
  paints.
- *Start from* has plain cloth and three pictures. It asks before it replaces any painting but those
  four. *Keep mine*, or Escape, changes nothing, and *Replace it* is one step to undo. It's proved,
  in site/src/app.stet, that it replaces the painting only after a yes, or after a check has found
  it to be one of the four. That check is only tested.
- A stroke follows only the device that began it, and scrolling doesn't carry it on until the mouse
  moves. It's finished and saved if the page is hidden or left, but dropped if the browser
  interrupts a finger or a pen.
- The page may miss the mouse's release, as when the browser's menu opens. The stroke then ends
  where the button was last held, as soon as the mouse next moves or presses on the page.
- A double click on a button is one press, and paints nothing, even if the button goes and leaves
  the loom under the mouse. But every click counts on Undo, Redo, *Next row* and *Previous row*, and
  quick clicks and drags that begin on the loom all paint. This rule doesn't cover touch. On a
  tablet, a double tap on *Keep mine* or *Replace it* can dab the loom behind it, and so clear Redo.

### The weave

These rules are proved, in tapestry.stet, bobbins.stet and sides.stet.

- Every crossing holds exactly one yarn, of the color that was painted there, and a row is divided
  between yarns only where its color changes.
- Weaving leaves the painting as it is, and the painting alone decides which bobbin weaves a
  crossing. Looking up a crossing, as the loupe does, gives that bobbin.
- A bobbin has one color. Each of its passes touches the one in the row below, if only at a corner,
  after a float of six warps at most. No bobbin starts where a yarn that ends in the row below could
  have gone on.
- A yarn that would go over at all its crossings, or under at all of them, wraps each of them, and
  no other yarn has a wrap. That happens to a dot, or to a thin line that moves one warp in every
  row.
- Apart from wraps, over and under alternate along each row and up each warp. What's over on the
  back is under on the front.
- The front is the exact mirror image of the painted grid, with one yarn at each crossing.
- Working out the weave always finishes. Neither that nor listing its passes, hooks and slits can
  crash.

All the yarns in a row travel the same way. A row's passes are taken in the order that they're
woven, and each goes to the nearest yarn that's still free, or to the older one in a tie. That
choice is only tested, against a slow model.

### Slits and hooks

You can set the slit limit from 0 to 24 rows, and 0 hooks every row. A seam goes on for as long as
the colors on its two sides differ, even if those colors change. A hook may fall on a tail, since a
weaver ties the tails off.

These rules are proved, in seams.stet and tapestry.stet.

- Each place where two colors meet in a row is listed once, as a hook or as part of a slit, and no
  other place is listed.
- No slit runs for more rows than the limit. Each is listed whole, and the "longest slit" is the
  longest in that list.
- A seam gets the fewest hooks that keep to the limit, evenly spaced. So it has none unless it's
  longer than the limit, and any two of its hooks are more rows apart than the limit.
- A seam's hooks are centered, unless that puts one in a hem. Then they slide together, by the
  fewest rows that clear the hems, keep to the limit and stay on the seam. If no slide does, they
  stay centered. That leaves a hook in a hem only at a limit of 0 to 2, or at 3 or 5 in a seam of
  all 72 rows.

The page doesn't point out a hook that's left in a hem. It measures slits and yarn after any slide.

### The yarn

*Cut it down* turns the work over, and lists its yarn by color and by bobbin. You can pick a line to
see where that yarn went, save a picture, or go back to the loom and carry on.

Warps are 6 mm apart, and rows 4 mm. A bobbin uses 7 mm for each crossing, 10 mm more for each wrap,
4 mm for each turn, 6 mm for each warp that it floats past and 50 mm for each tail. It also uses 6
mm for each of its hooks, even at a tail or a wrap. Its length is rounded up to a centimeter once,
after everything is added. These are estimates, and weren't measured on a real loom.

These rules are proved, in tally.stet, hook_count.stet, bobbins.stet and sides.stet.

- Each bobbin is listed with its own color and rows, and with the length that this estimate gives.
- Every hook joins two bobbins, and is counted in the lengths of only those two.
- Each color that was used is listed once, with the count and length of its own bobbins.
- The lengths in each list add up to the total.
- Picking a line gives that line's bobbins, and no others. Their passes are mirrored on the front,
  and unchanged on the back.

### Weave along

*Weave along*, on the loom or the hanging work, shows the directions for one row, which is your
**place**. Beside them is a numbered loom that's woven up through that row. Nothing there changes
the painting or the limit. *Back to the loom*, or a reload, returns to painting.

The directions are seen from the back, and have one **step** for each pass. A step names its bobbin,
and then says whichever of these apply: the length to start with or the warp to carry it from, the
bobbin to hook it around, what to weave or wrap, and that it ends. On the screen and in the print,
its lines never break between a length and its "m", or between "warp", "warps" or "bobbin" and its
number. Picking a step lights its pass. The rest of the cloth fades but keeps its colors, and the
frame doesn't fade.

These rules are proved, in directions.stet.

- A row's steps make each of its crossings once, in weaving order. Each step is a pass of the bobbin
  that it names, and starts over, starts under or wraps as that yarn does.
- The steps make each hook once, around the bobbin of the step before, and no other hook.
- The steps start each bobbin at its first pass, end it at its last, and carry it at each float,
  from the warp where it left off. They do none of these anywhere else.

*Print the pattern*, or the browser's own Print on this screen, prints on white. It gives the slit
limit, the yarn by color, the most bobbins in one row, the warp, a chart and all 72 rows. Each warp
has half a meter for tying, and isn't in the yarn's total. The chart shows the back on one page,
with a symbol for each color, so that it reads in black and white. Its crossings are square, so it's
taller than the cloth.

### Your place

You start at row 1. *Next row* and the up arrow move you up, and *Previous row* and the down arrow
move you down. The *Row* field takes a whole number from 1 to 72 when you press Enter or leave it,
and ignores anything else. *Start from* doesn't move you.

Wherever your place is, the rows below the highest that you've reached count as woven, and the page
keeps the steps that you were shown for them, even in a tab that slept through a change. That
highest row itself isn't protected, so row 72 never is.

These rules are proved, in progress.stet. That the screen follows them is only tested.

- If any woven row's steps differ from those that were kept, lengths aside, the lowest such row is
  found. Otherwise none is.
- While there's such a row, a move is refused. Any other move goes to the row that's asked for,
  raises the highest row only if it goes past it, and keeps the steps of every row below the
  highest.
- No move, up or down, forgets or rewrites a woven row, or hides a change to one, whenever that's
  painted.
- Accepting a change makes the row that's asked for both your place and the highest, and keeps the
  new steps of every row below it.

A notice names the row that's found. It outlasts a reload, and goes if the steps match again. Its
*Go to row* accepts the change at that row, whether it's above or below you, and *Carry on* accepts
it where you are. The compiler checks, in site/src/app.stet, that only the notice accepts a change,
and that only the row's controls and the keys ask for a move.

Painting above the woven rows can bring the notice, by moving a hook, a wrap or a yarn's end.
There's none when a bobbin that you've already cut needs more yarn, so just join in more of that
color. The page can't tell weaving from a look ahead or a mistyped row, so you may get a notice for
a row that you haven't woven. *Carry on*, from the row that you're really at, puts that right.

### What's saved

The painting, the limit, your place and your highest row are kept in the browser, and shared by its
tabs. They outlast a browser that's killed.

- If the browser has no room, the page says so, and tries again only at the next change.
- If the saved painting can't be read, the page says so on every screen, even after a reload, until
  the painting next changes. The old one is then set aside, under a key that ends in
  `painting.unread`, and the page can't bring it back.
- A saved place that can't be read is set aside, and you start at row 1.
- A place that an earlier version saved with no highest row is its own highest. One from before
  there were hems gets the notice if a hook below it has since slid.

### How it looks

- The loupe shows the yarn under the pointer going over, under and around. A wrap is a ring there,
  and covers its warp on both sides of the cloth.
- *Mark* shows slits as blue lines, and hooks as rings. A slit of one row shows only under *Mark*,
  and on the back, the turns may hide any slit.
- The longer a slit is, the wider it gapes, but every crossing keeps at least half of its width. On
  the hanging work and in the saved picture, the shadowed wall shows through it.
- On a phone, the loupe is just below the loom, and both are in full view with the caption. At 390 ×
  800, Undo is on the first screen, and *Next row* stays put while the steps scroll.
- In a high-contrast theme, each yarn and spool keeps its own color and gets an edge, and whatever
  you've picked takes the theme's highlight.
- The work is drawn again after a reset of the browser's graphics.

## What's only tested

The proofs cover what's worked out, and not how the page shows it. So the figures, lists, captions
and questions on the screen are only tested, as are the tools, the keys, undo and saving. The proofs
don't rule out a crash in the tools, the lists of yarn, the directions or the drawing. Here is how
far some tests go.

- A model weaver reads just the directions' words and lengths, and has to end up with the page's
  tapestry, on generated paintings. Line breaks are measured in the lighthouse's row 34, and in all
  of its print.
- The print's tests read its figures and each mark of the lighthouse's chart, and fit the chart on
  four kinds of paper. No real printer was tried.
- Tests read every crossing and gap of one saved picture, and slits of every length in another. Of
  the other drawings they read chosen pixels, and none says how the frame, its numbers or the
  scissors should look.
- Each yarn's turns, hooks and tails are followed from end to end, on generated paintings.
- Three sizes of phone, the pen, the missed release and the dark and light high-contrast themes are
  simulated in Chromium. No real menu or Windows theme was tried.

## The code

- **site/src/weaving** has the rules, with no vars or views. Start at tapestry.stet. The code counts
  warps and rows from 0, but the page and the tests' helpers count from 1.
- **site/src/drawing** draws on the canvas, and makes the chart's paths. Start at scene.stet.
- **site/src** has the views, which start at app.stet, and the state. screen.stet says which screen
  is showing. work.stet has the painting, which saving.stet keeps and moving_bobbin.stet weaves.
  hand.stet has the stroke, which pointer.stet, keys.stet and double_click.stet steer. cutting.stet
  has the hanging work, and along.stet has your place.
- The tests share three files of helpers. gestures.tests works the page, weaving/sketches.tests
  makes paintings, and pictures.tests reads a PNG file, which this copy of Stet has no library for.
- **test** has Node scripts that drive a real Chromium, for what a page test can't cause or see.

Of Stet's parts, the page uses the look, icons, data_table, undo, tabs, menus, dialog, tooltips,
toasts and shortcuts. It leaves out extra/zoomable, which takes drags and the arrow keys for
panning. Here those paint, and the loupe draws the yarn thinner to show its path, which zooming
couldn't do.
