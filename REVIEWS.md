# Reviews

## 2027-01-08, at 32b4225

One bug, in the *Start from* question. None was found in the weaving, the directions or the print.

### Bug: a double click on *Keep mine* paints on the painting, and loses what Redo held

**Input.** In a window of 1280 × 800, start from plain cloth. With *Box*, paint warps 11 to 15 in rows
21 to 30, and then warps 41 to 45 in rows 51 to 60. Press Undo, and pick *Brush*. Choose *Start from*,
Kilim, and double-click the middle of *Keep mine*.

**Right answer.** The first box is there alone, and Redo brings back the second. README.md says that
*Keep mine* "changes nothing", and the ticket that added it says "not the painting, what's saved, Undo
or Redo". The page already takes a double click as one press on *Cut it down*, *Weave along* and *Back
to the loom*.

**What it did.** It painted warps 52 to 54 in rows 29 to 33 red, and saved that. Redo was disabled.
Undo takes the dab away, but the second box is gone for good. With *Fill* picked, it turned all 4,558
undyed crossings red.

A double click on *Replace it* paints too: Plain cloth came with a red dab of 15 crossings. The
replacement then takes two Undos, where README.md says one. Both buttons do this at 1920 × 1000 as
well. At 390 × 800, neither did.

### For the owner to decide

These follow README.md or a ticket, so they aren't counted as bugs. Each was seen, and could hurt.

1. **A hem can have a hook, with no warning.** This is README.md's open question. With warps 11 to 15
   painted in all 72 rows, a limit of 3 puts hooks in rows 2 and 70, which is both hems, and 5 puts
   them in row 3. With rows 1 to 5 painted, 2 puts them in row 3. Should the page and the print say so?
2. **Looking back at a row forgets the rows above it.** At row 40, enter 10. Go back to the loom, paint
   warps 41 to 45 in rows 21 to 25, and then enter 40 again. There's no notice, though those rows are
   on the real loom. A mistyped row number does the same. Should it remember the highest row reached?
3. **The row at your place can change with no notice, so row 72 always can.** At row 40, paint four
   crossings of that row. Or with row 72 all red and your place there, paint it indigo. Neither gets a
   notice, though you may have woven that row already.
4. **A saved painting that can't be read seems to vanish.** With one unknown letter in it, the page
   shows the lighthouse and says nothing. The painting is set aside, but the page can't bring it back.

### What was tried

All of it was on the built page, in Chromium.

- **The proved rules,** against a separate model of README.md's rules, on 55 paintings. They covered
  every limit, seams in and near both hems, all 12 colors, and 4,608 bobbins. Every printed step, the
  chart's hooks, the longest slit, the list by color and the total agreed. The slowest took 3 seconds
  to load and open in Weave along. The hooks of the ticket's cases 1 to 4 were right too.
- **The place:** odd text in *Row*, half-typed numbers, the arrows at rows 1 and 72 and in the help,
  and the notice after *Mirror*.
- **Saving:** a second tab, a frozen tab, leaving and coming back, a killed browser and full storage.
  Two tabs that press *Next row* at the same instant can move one row between them, and still agree.
- **Painting:** Undo and Redo from each kind of control and in both dialogs, letting go off the loom,
  Escape in mid-stroke, cutting down in mid-stroke, two fingers, and an interrupted touch.
- **Looks:** small and sideways phones, sorting and tracing the yarn lists, the end of a list of 4,608
  bobbins, and the chart in a PDF. Other browsers and a real printer weren't tried.

## 2027-01-08, a second review, at 23cef04

The code is the same as in the review above, whose bug is still there. This one looked elsewhere, and
found two new bugs and another way into that one. None is in the weaving, the directions or the print.

### Bug: a stroke goes on with no button held, if the page misses the release

**Input.** At 1280 × 800, start from plain cloth, with the medium *Brush*. Drag from warp 30 to warp 35
in row 10, and press the right button too, which asks for the browser's menu. Let go without the page
hearing of it. With no button held, move to warp 50 in row 40, and then to warp 20 in row 60. Click
there, or reload.

The missed release was simulated, by sending Chromium none. It stands for a menu that takes the
release, and no real menu was tried. When the release did arrive, the stroke ended as it should.

**Right answer.** The drag's 40 crossings are red, or else none is. README.md says to "drag on the
loom", and that a bobbin weaves the stroke "when you let go". A mouse with no button held shouldn't paint.

**What it did.** The brush followed the mouse across the cloth, and the click or the reload saved 343
red crossings. After the reload, Undo was disabled, so whatever they cover is gone for good. After the
click, Undo takes them away. Escape, before either, drops the stroke.

### Bug: in a high-contrast theme, the yarns can't be seen

**Input.** Open the page with forced colors on, as a Windows contrast theme has them. This was
Chromium's emulation of that, in both dark and light.

**Right answer.** Twelve yarns can be seen and told apart, as the colors on the loom still can.
"Pick a yarn" is the first step in README.md.

**What it did.** The shelf is blank, but for one empty ring where the chosen yarn is. The other eleven
have no color and no edge. *Fine* and *Broad* are empty buttons too.

### Bug: a double click on the help's *Close* paints too

This is like the bug above with *Keep mine*, but in the other dialog, so a fix should cover both.

**Input.** At 1440 × 900, start from plain cloth. Paint two boxes, press Undo, and pick *Brush*. Press
**?**, and double-click the middle of *Close*.

**Right answer.** The help closes, the painting is as it was, and Redo brings back the second box.

**What it did.** It painted warps 57 to 59 in rows 1 to 5 red, and saved that. Redo was disabled, so
the second box was lost. With *Fill* picked, the whole cloth turned red. It did the same at 1920 × 1000
and 2560 × 1300, but not at 1280 × 800.

### For the owner to decide

1. **On a small phone, *Replace it* opens right under *Plain cloth*.** At 375 × 667, paint a box, open
   *Start from*, and tap the middle of *Plain cloth* twice. A second tap after 0.3 seconds is ignored,
   but one after 0.45 seconds answers *Replace it*. Undo brings the painting back, until a reload.
   Should the question open clear of the finger?

### What was tried

All of it was on the built page, in Chromium.

- **The tools,** against a model, in 330 random steps at three sizes of window. They used every tool,
  width and color, ends off the cloth, *Mirror*, Undo and Redo. Then 200 Undos each gave the right
  painting, and no more were offered.
- **The saved picture,** taken from the back with a yarn picked. All 4,608 crossings mirrored the painting.
- **The notice,** in 80 random rounds of painting near the place, with changes of limit and reloads. It
  came 38 times, always for the lowest row whose printed steps had changed, and it refused a move.
- **The loupe's caption** at 640 crossings, and **a list of 115 bobbins.** Both matched the printed steps.
- **The print as a PDF,** by eye, with 12 colors and rows of 64 steps. The lighthouse took as many
  sheets from a phone, or with the help open.
- **What's under the pointer** after each change of screen, at 14 sizes of window, and clicking outside
  the menu or the help.
- **The browser:** storage that's blocked outright, Back with and without its page cache, a slowed
  processor, Tab through a long list of bobbins, and another tab emptying that list while it's scrolled.
