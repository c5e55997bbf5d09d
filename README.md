# Woven from the Back

Paint on a loom and watch your strokes become rows of yarn, then cut the tapestry down to see its
front. It's a web page with no server, written in Stet. Stet's pages are experimental, and this one
has only been tried in Chromium.

    stet run --watch                  # serves the page, and prints its address
    stet prove --thorough             # proves the claims
    stet test --thorough --scripts    # runs the tests, which need Node 22.15 and Chromium

## Using it

1. **Paint.** Pick a yarn and a tool, and drag on the loom. When you let go, a bobbin weaves the
   stroke from the bottom up. *Start from* has plain cloth and three pictures.
2. **Look closely.** The loupe shows the yarn under the pointer going over, under and around. On a
   phone, it's just below the loom.
3. **Set the slit limit,** from 0 to 24 rows. *Mark* shows slits as blue lines and hooks as rings.
4. **Cut it down.** The work turns over, and its yarn is listed by color and by bobbin. Pick a line
   to see where that yarn went, save a picture, or go back to the loom and carry on.
5. **Weave along,** to follow it row by row on a real loom, or print the pattern.

Words come out reversed, so write them backward or press *Mirror*. The keyboard can paint too, and
the **?** button lists the keys. The painting and the limit are kept in the browser, and shared by
its tabs. Undo goes back 200 changes to the painting, and starts afresh after a reload or when
another tab paints.

*Start from* asks before it replaces the painting, unless that's exactly one of its own four. *Keep
mine*, or Escape, changes nothing. *Replace it* is one step to undo.

A double click on a button is one press, and paints nothing, even if the button goes and leaves the
loom under the mouse. On Undo, Redo, *Next row* and *Previous row*, every click counts. Quick clicks
and drags that begin on the loom all paint. This rule doesn't cover touch. On a tablet, a double tap
on *Keep mine* or *Replace it* can dab the loom behind it, and so clear Redo.

A stroke follows only the device that began it. If it's under way when the page is hidden or left,
it's finished and saved. If the page misses the mouse's release, as it may when the browser's menu
opens, the stroke ends where the button was last held, as soon as the mouse next moves or presses on
the page. Scrolling doesn't carry a stroke on until the mouse moves. An interrupted touch drops its
stroke.

In a high-contrast theme, each yarn and spool keeps its own color and gets an edge, and whatever you've
picked takes the theme's highlight.

If the browser has no room, the page says so, and tries again only at the next change. If the saved
painting can't be read, the page says that on every screen, even after a reload, until the painting
next changes. The old one is then set aside, under a key that ends in `painting.unread`, and the page
can't bring it back.

## Weave along

*Weave along*, on the loom or the hanging work, shows one row's directions beside a numbered loom
that's woven up through that row. Pick a step to light its pass. The rest of the cloth fades, but
keeps its colors, and the frame stays as it is. Nothing there changes the painting or the limit.
*Back to the loom*, or a reload, returns to painting.

**Directions** are seen from the back. A row has one step for each pass, in weaving order. A step
names its bobbin, and then says whichever of these apply: the length to start with or the warp to
carry it from, the bobbin to hook it around, what to weave or wrap, and that it ends. On the screen
and in the print, a step's lines never break between a length and its "m", or between "warp", "warps"
or "bobbin" and its number.

**Your place** starts at row 1, and is kept and shared like the painting. *Next row* and the up arrow
move it up, and *Previous row* and the down arrow move it down. The *Row* field takes a whole number
from 1 to 72 when you press Enter or leave it, and anything else leaves your place alone. So does
*Start from*. A saved place that can't be read is set aside, and you start at row 1.

**Rows below the highest that you've reached count as woven,** wherever your place is. Moving never
lowers that highest row, and it's kept and shared like your place. The heading, the steps and the
numbered loom follow your place. A place that was saved with no highest row is its own highest.

If the woven rows' directions, lengths aside, differ from when you last moved or answered, a notice
names the lowest. It outlasts a reload, and goes if they match again. Until then you can't move,
except by answering it. *Go to row* goes up or down to the row that it names, and *Carry on* stays
put. Either accepts the new directions, and makes the row that it leaves you on the highest reached.
Painting above the woven rows can bring the notice too, by moving a hook, a wrap or a yarn's end. If a
tab slept through a change, what it was showing counts as what you wove. There's no notice when a
bobbin that you've already cut needs more yarn: just join in more of that color. A place that was
saved before there were hems gets the notice if a hook below it has since slid.

**The page can't tell looking ahead from weaving,** so a look ahead, or a mistyped row, counts as
reaching that row. You may then get a notice for a row that you haven't woven. *Carry on*, from the
row that you're really at, puts that right.

***Print the pattern*** prints, on white, the slit limit, the yarn by color, the most bobbins in one
row, the warp, a one-page chart of the back that reads in black and white, and all 72 rows. Each
warp has half a meter for tying, and isn't in the yarn's total. The chart gives each color a symbol,
and has square crossings, so it's taller than the cloth. The browser's own Print gives the same pages
while Weave along is open.

## The rules, and what's proved

These are proved for every painting and every limit. A *pass* is one yarn's trip across its color in
one row, and a *float* is where it lies loose on the way to its next pass. A *seam* is where two colors
meet along a vertical line.

| Rule | In site/src/weaving |
|-|-|
| Painting some crossings gives them the chosen color, and changes no others. | cartoon.stet |
| Every crossing in every row holds exactly one yarn, of the color that was painted there. | tapestry.stet |
| A row is divided between yarns only where its color changes. | tapestry.stet |
| Each place where two colors meet in a row is listed once, as a hook or as part of a slit. No other place is listed. | tapestry.stet |
| No slit runs for more rows than the limit. Each is listed whole, and the "longest slit" is the longest in that list. | tapestry.stet, seams.stet |
| A seam gets no hook unless it's longer than the limit. | tapestry.stet, seams.stet |
| Two hooks in one seam are more rows apart than the limit, so no hook could be left out. | tapestry.stet, seams.stet |
| A seam gets the fewest hooks that will do, evenly spaced, whether or not they slide. | tapestry.stet, seams.stet |
| A seam's hooks are centered, unless that puts one in a hem. Then they slide the fewest rows that clear the hems and keep to the limit. If no slide does, they stay centered. | tapestry.stet, seams.stet |
| No hook is in a hem, except at a limit of 0 to 2, or at 3 or 5 in a seam of all 72 rows. | tapestry.stet, seams.stet |
| Weaving leaves the painting as it is, and the painting alone decides which bobbin weaves a crossing. | tapestry.stet |
| The front is the exact mirror image of the painted grid, with one yarn at each crossing. | sides.stet |
| Apart from wraps, over and under alternate along each row and up each warp. What's over on the back is under on the front. | sides.stet |
| Every yarn goes both over and under, or has every crossing listed as a wrap. No other yarn has a wrap. | bobbins.stet |
| A bobbin has one color. Each of its passes touches the one in the row below, after a float of six warps at most. | bobbins.stet |
| No bobbin starts where a yarn that ends in the row below could have gone on. | tapestry.stet, bobbins.stet |
| Looking up a crossing, as the loupe does, gives the bobbin whose yarn is there. | tapestry.stet |
| Each bobbin is listed with its own color and rows, and with the length that the estimate below gives. Those lengths add up to the total. | bobbins.stet, tally.stet |
| Every hook joins two bobbins, and is counted in the lengths of only those two. | hook_count.stet, tally.stet |
| Each color that was used is listed once, with the count and length of its own bobbins. Those lengths add up to the total too. Picking a line of either list gives that line's bobbins, and no others. | tally.stet |
| A picked yarn's passes are mirrored on the front, and unchanged on the back. | sides.stet |
| A row's steps make each of its crossings once, in weaving order. Each step is a pass of the bobbin that it names, and starts over, starts under or wraps as that yarn does. | directions.stet |
| The steps make each hook once, around the bobbin of the step before, and no other hook. | directions.stet |
| The steps start each bobbin at its first pass, end it at its last, and carry it at each float, from the warp where it left off. They do none of these anywhere else. | directions.stet |
| If any row below the highest reached has different steps from those that were kept for it, the lowest such row is found. Otherwise none is. | progress.stet |
| While there's such a row, a move is refused. Any other move goes to the row that's asked for, and raises the highest row only if it goes past it. An answer to the notice makes the row that's asked for both your place and the highest. Both keep the steps of every row below the highest. | progress.stet |
| No move, up or down, forgets or rewrites a woven row, or hides a change to one, whenever that's painted. | progress.stet |
| Working out the weave always finishes, and never crashes. Listing its passes, hooks and slits never crashes either. | tapestry.stet, sides.stet |

The three rules about your place protect only the rows below the highest that you've reached. That row
itself can change with no notice, so row 72 always can.

It's also proved, in site/src/app.stet, that *Start from* replaces the painting only after a yes, or
after a check has found it to be one of the four pictures. That check is only tested, and so are the
question's words and buttons. The compiler checks there too that only the row's controls and the keys
ask for a move, and that only the notice gives an answer.

The proofs cover what's worked out, and not how the page shows it. They don't rule out a crash in the
tools, the lists of yarn, the directions or the drawing. These are only tested:

- **The directions' sentences, and the lengths in them.** A model weaver reads just the words, and has
  to end up with the page's tapestry, on generated paintings. A script measures that no figure
  of the lighthouse's steps is split, in row 34 on the screen and in every row in the print's styles.
- **That Weave along follows the three rules about your place.** That means that its buttons and keys ask
  for the right row, that the steps it keeps are those that you were shown, and that the notice shows.
- **That your place and the highest row are saved and shared,** even with a tab that slept, and that
  nothing in Weave along changes the painting.
- **The print:** its figures, each symbol and number of the lighthouse's chart, and that the chart
  takes one sheet of four kinds of paper. It hasn't been tried on a real printer.
- **What's drawn.** Page tests read every crossing and gap of one saved picture, and slits of
  every length in another. From the loom, the hanging work, the cloth in mid-turn, the moving bobbin,
  *Mark*, the tool's outline, the loupe and Weave along, they read chosen pixels. They see that
  picking a step leaves the frame alone, but no test says how the frame, its numbers or the scissors
  should look.
- **That the loom, the loupe and its caption are in full view together,** on three sizes of phone. On
  one of 390 × 800, Undo is on the first screen, and *Next row* stays put while the steps scroll.
- **The path of each turn, hook and tail.** Each yarn is followed from end to end, on generated
  paintings.
- **Which yarn goes on, when several could.** That's compared with a slow model.
- **The figures and lists as they're shown,** and the loupe's caption.
- **Which crossings each tool covers,** and the limit's slider, undo, saving and the keyboard.
- **That the mouse paints only while its button is held,** and never by a double click that began on
  a button, with each tool. The missed release is simulated, and no real menu was tried.
- **The high-contrast look,** by the pixels of the yarns and buttons on each screen. That's in
  Chromium's emulation of a dark and a light theme, and not in Windows itself.
- **The message for a painting that can't be read,** and when it goes.
- **That the work outlasts a killed browser, and is drawn again after a reset of its graphics.**

## Where the brief was silent

- The loom has 64 warps and 72 rows. What isn't painted is woven in undyed wool.
- A long seam isn't hooked in every row. It gets the fewest hooks that keep to the limit, evenly
  spaced and centered. A limit of 0 hooks every row.
- The hems are rows 1 to 3 and 70 to 72. If a seam's centered hooks would put one in a hem, they all
  slide along it together, by the fewest rows that get them out. Slits and yarn are measured after
  the slide.
- Hooks that can't slide out of a hem stay centered, since the slit limit comes first, and the page
  doesn't point them out. At a limit of 0 to 2, a slide may open too long a slit, or run a hook off
  the end of its seam. At 3 or 5, a seam of all 72 rows has no room. At any other limit, no hook is
  ever in a hem.
- A hook may fall on a tail, since a weaver ties the tails off.
- A seam goes on for as long as the colors on its two sides differ, even if those colors change.
- The longer a slit is, the wider it gapes, but every crossing keeps at least half of its width. On
  the hanging work and in the saved picture, the shadowed wall shows through it.
- A slit of a single row shows only under *Mark*. On the back, the turns may hide any slit.
- All the yarns in a row travel the same way. A yarn goes on into the next row if its color touches
  there, even at a corner, and it can get to the start by floating past six warps at most. Otherwise
  a new bobbin starts. A row's passes are taken in the order that they're woven, and each goes to
  the nearest yarn that's still free, or to the older one in a tie.
- A bobbin whose crossings would all go over, or all under, wraps each of them, at 10 mm each. That's
  a dot, or a thin line that moves one warp in every row. A wrap covers its warp on both sides, and
  the loupe shows it as a ring.
- Warps are 6 mm apart, and rows 4 mm. A bobbin uses 7 mm for each crossing, 4 mm for each turn, 6 mm
  for each warp that it floats past and 50 mm for each of its two tails. Each hook adds 6 mm to each
  of its two bobbins, even at a tail or a wrap. A bobbin is rounded up to a centimeter once, after
  everything is added. These are estimates, and weren't measured on a real loom.

## The code

- **site/src/weaving** has the rules, with no vars or views. Start at tapestry.stet.
- **site/src/drawing** draws on the canvas, and makes the chart's paths. Start at scene.stet.
- **site/src** has the state, in work.stet, hand.stet, cutting.stet and along.stet, and the views.
- The tests share three files of helpers. gestures.tests works the page, weaving/sketches.tests makes
  paintings, and pictures.tests reads a PNG file, which this copy of Stet has no library for.
- **test** has Node scripts that drive a real Chromium, for what a page test can't cause or see.

Of Stet's parts, it uses the look, icons, data_table, undo, tabs, menus, dialog, tooltips, toasts
and shortcuts. It leaves out extra/zoomable, which takes drags and the arrow keys for panning. Here
those paint, and the loupe draws the yarn thinner to show its path, which zooming couldn't do.
