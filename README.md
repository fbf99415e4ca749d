# Bubbles in Every Gap

A poster maker. Brush a shape and it fills with touching circles, the largest along its middle and
smaller ones in the gaps, with extra small ones at corners and where two colors meet.

It's written in Stet, whose web pages are experimental. It has only been tried in Chromium.

    stet run        # serves it at http://127.0.0.1:8080, and needs Node 22.15 or later
    stet release    # writes the site to site/dist

## Using it

- **Brush** paints a stroke, **Shape** fills an outline, and **Eraser** takes paint away. The shapes
  that a mark touches are packed afresh. Bubbles elsewhere don't move, though small ones may go to
  share the budget.
- **Pop** bursts a bubble, and refills its space in another way, with bubbles at least a cell wide.
  One that's under 1.3 cells wide has no room for that, so it stays, and the page says why. Pops
  needn't outlast a mark elsewhere, so popping is best left until the painting is done.
- **Recolor** gives the chosen paint to the shape whose cell is under the tool, even in a gap
  between bubbles. That's every usable cell of that paint that's joined to this one, side to side,
  through usable cells, so hidden paint stays as it is, and joins nothing. It acts on the press, and
  is one step of Undo. On a cell that's bare or isn't usable, or on a shape that has the chosen
  paint, it changes nothing, and the page says why. Choosing a paint leaves it as the tool.
- Recoloring packs nothing afresh, so every bubble keeps its place and size, refills included. Each
  still takes the paint that covers most of its ground, so one that lies across a border goes by all
  that's under it, and not by its center. Afterwards it's ordinary paint, and makes one shape with
  any of the same paint beside it.
- **Budget** limits the count, from 50 to 3,000. A fifth of it is held back for pops, which may not
  take bubbles from anywhere else. Once that's spent, a pop leaves one smaller bubble. The next mark
  frees the fifth again, by dropping small bubbles, refills among them. Raising the budget only adds
  bubbles, and lowering it only drops them.
- When the budget is too small for every shape, a thin line can outrank a stroke that's up to four
  times as wide, which then keeps little but its ends, and older lines turn to dots that don't
  touch.
- **A warning** beside the coverage says that the budget is too small, just when the count is at
  least four fifths of it and the coverage that's shown is under 80%. It advises raising the budget,
  unless that's 3,000 already. It goes by the whole sheet, so a starved thin line among broad shapes
  may not set it off. It's never in a saved file. On a narrow screen, the coverage and its warning
  wait at the foot of the window until you scroll down to their place. On an upright phone they wait
  over the title, and keep the same rule as a message, below. If the message about saving is there,
  they lie over the sheet.
- **Detail** sets how closely bubbles follow borders and corners, and how small they get. Changing
  it packs the whole sheet afresh.
- **Print size** is Square (16 × 16 in), A4, A3, A2, Letter, 18 × 24 in or 24 × 36 in, in
  **Portrait** or **Landscape**, which makes no difference to Square. The paper's short side is 800
  cells. Its long side has the largest even number of whole cells that fit, centered on it.
- **Margin** is 0 to 30 whole millimeters, and a faint line shows it. A cell is usable if it's on
  the sheet and all of it is at least that far from every edge of the paper. Marks, the eraser's
  too, change only usable cells. A first visit, and a poster from before these settings, have
  Square, Portrait and no margin.
- **Changing the size, the orientation or the margin** keeps the design on its cells and centered.
  Paint on cells that aren't usable is hidden and kept, and the page says so. It gets no bubbles,
  isn't shown beneath them, doesn't count in the coverage or its warning, and comes back when its
  cells are usable again. A change that hides and reveals no paint leaves every bubble as it was.
  Any other acts like one mark that erases what's hidden and paints what's revealed. Each change is
  one step of Undo, and the margin changes when its slider is let go. The three settings go with the
  poster through Undo, Redo, a reload and another tab.
- **Start again from** asks first if the poster has paint, even hidden paint, and holds your own
  work, and otherwise acts at once. Your own work is a mark, a pop or a recoloring, made since you
  last started again or first came, and not undone. A mark that changed no paint, a refused pop or
  recoloring, and a change of budget, detail, colors, size, orientation or margin don't count.
  Whether a poster holds your work goes with it, through Undo, Redo, a reload and another tab, and
  one that was stored before the page kept track counts as your work.
- Starting again keeps the settings, clears hidden paint, and puts the example on the middle 800 by
  800 cells. Whatever of the example falls in the margin is hidden and kept, like any other paint.
- While it asks, nothing on the page behind changes the poster, and a drag that ends meanwhile is
  dropped. "Keep it" and Escape change nothing, and "Replace" is one step of Undo. Another tab can
  still change the poster, and the answer is then about the changed one.
- There are eight paints, and no two can be the same. Any of them can be changed, as can the paper,
  which may match a paint and so hide its bubbles.
- Saved files show the whole paper, margin included, but not the margin's line. **Save SVG** writes
  a file with nothing in it but circles, which gives its size in millimeters. **Save PNG** has 300
  pixels an inch for A4, A3 and Letter, and 200 for the others, and records that.
- The SVG has the paper's color as its background. Chromium prints that even with background
  graphics off, but other programs may ignore it. The PNG always has the paper's color.
- The sheet has the paper's shape and fits the window. On an upright phone, the five tools are in
  sight with it.
- In high-contrast mode, the sheet, the paints and the schemes' swatches keep their true colors.
  The sheet has an edge, the chosen paint and scheme have rings, and the rest follows the theme.
- **A message** that says why something was refused shows for five seconds, and takes the place of
  the last such message. It never replaces or covers the one that says your changes couldn't be
  saved. On an upright phone that's scrolled to its top, no message covers a button. The one about
  saving lies over the title. Others lie over the sheet, have no ×, and let a press through to it.
  An upright window counts as a phone if it's at most 576 pixels wide.
- The poster is kept in the browser between visits. Undo only goes back 60 steps, and not after you
  leave this page or change the poster in another tab. The question before "Replace" says so.
- The keys can paint, pop and recolor too, and Shift makes an arrow move by one cell. `?` lists
  them. They stop right on the sheet's edges, where Recolor takes the last cell that's on it.

## The rules

The paint is a grid of cells, which "Show the paint beneath" draws. A shape is a patch of one paint
whose cells are joined side to side. Cells are numbered from the top left of the middle 800 by 800,
so a cell keeps its number on every sheet. Bubbles are measured in whole hundredths of a cell.

**Proved,** for every poster:

- No two bubbles overlap, so no spot is covered twice.
- No bubble spills onto a bare cell or onto hidden paint, by however little.
- No bubble reaches into the margin or off the paper, by however little.
- A cell is usable just when all of it is on the paper and clear of the margin. Paint is hidden just
  where its cell isn't usable. The papers' measurements are only tested.
- The count never exceeds the budget.
- Each bubble has the paint that covers most of the area under it, and a tie goes to the paint with
  the lower number. That area is counted in squares a hundredth of a cell wide, by whether their
  middles are in the bubble.
- No two of the eight paints are the same color.

**Proved,** for every change of these kinds:

- A pop leaves every other bubble's place, size and color as they were. It puts back at least one
  bubble, and never the popped one. Each new one takes some of its space, and is at least a cell
  wide. A pop is refused just when its bubble is under 1.3 cells wide.
- A recoloring never moves, resizes, adds or drops a bubble. It gives the chosen paint to every cell
  of one shape, and changes no other cell, hidden or not. A bubble keeps its color unless some of
  the paint under it has changed. A recoloring is refused just when its cell is bare, isn't usable
  or has that paint already. Which reason the page gives is only tested.
- Raising the budget leaves every bubble as it was. Lowering it adds none and changes none, and
  drops only as many as bring the count down to four fifths of it.
- A mark touches a shape if it changes a cell in it or beside it. A bubble whose center is in an
  untouched shape keeps its place and size, with two exceptions:
  - It goes if it leaned over paint that was erased.
  - It may go to share the budget, but only if the count ends at four fifths of that, which is usual
    on a full poster. Then nothing takes its place. Each new bubble is in a touched shape, or takes
    space from a bubble whose shape was touched or whose paint was erased.
- A change of size, orientation or margin leaves the paint on every cell as it was, hidden or not.
  If it hides and reveals none, every bubble keeps its place, size and color. Otherwise it keeps the
  rule for a mark, above, so the bubbles of a shape that it cuts or extends may all change.
- A mark, a pop, a recoloring, and a change of detail, size, orientation or margin all keep the
  chosen budget and the paints' colors.
- A mark, a pop, a recoloring, and a change of budget or detail all keep the size, the orientation,
  the margin and the hidden paint.
- A pop or a recoloring makes a poster your own work. So does a mark that changes some paint, unless
  it leaves none, not even hidden paint. A change of budget, detail, size, orientation or margin
  doesn't alter whether it's your work, and a picture to start from isn't.

**Proved,** for the question and the warning:

- Starting again replaces a poster that's known to be your own work only once the question has been
  answered yes. That it's still known after a change of colors, Undo, Redo, a reload or another tab
  is only tested. This proof rests on Stet's experimental model of a page.
- The budget is judged too small just when the count is at least four fifths of it and the coverage
  is under 80%. Working out the coverage, and showing the warning, are only tested.

**Where the proofs stop:**

- They don't say that paint gets any bubbles, which bubbles or how many go to share the budget, or
  how much of a popped bubble's space is refilled.
- Apart from the question, they're about the poster itself. They don't cover the controls, Undo,
  what's drawn, the saved files, or that a poster comes back whole after a reload.
- They don't show that a change always finishes. One that panics leaves the poster as it was.

**Checked as it runs:** the search for bubbles isn't proved, and only proposes them. Each bubble
that it proposes, or that's read back from storage, is checked by `Foam`, in site/src/foam.stet.
That check is proved to refuse a bubble just when it would overlap, spill or go over the budget.

**Only tested:**

- That the paint gets filled at all, and well: the largest circles go along the middle, circles
  touch their neighbors to a twentieth of a cell, and borders and corners get extra. A shape's first
  bubble has no neighbor, and after pops or on a tight budget others may lack one.
- That a pop's refill covers at least 45% of the popped bubble's own space.
- That touched shapes are packed afresh, and that the bubbles which go to share the budget are the
  small ones. Those on borders and in corners last longer, but never outlast one that's over four
  times as wide.
- That counting squares agrees with a circle's true area. In the tests, the chosen paint never
  trails another by over 0.2% of the circle, or 0.5% if its radius is between half a cell and one.
- That a gesture paints the right cells, and that a click pops the bubble under it.
- That Recolor acts on the cell under the tool, and only on the press, that it's one step of Undo
  and a refusal is none, and that it goes through a reload and to another tab.
- That the page, the SVG and the PNG show the circles that the rules accepted. Two PNGs are
  compared pixel by pixel, apart from the blended pixels on the rims.
- That the saved files have the paper's size and resolution, with the design in the middle.
- That Square with no margin gives the very bubbles that it gave before there were sizes.
- That hiding or revealing paint packs its shapes as a mark would, and that starting again clears
  hidden paint and centers the example.
- That the size, the orientation, the margin and hidden paint go with a poster through Undo, Redo, a
  reload and another tab, and that the page says when paint is kept.
- That the sheet fits the window, and that the margin's line is in its place.
- That the page doesn't ask when there's no own work, that "Replace" is the only yes, and that Undo
  brings replaced work back just when the question says that it can.
- That a change of colors moves no bubble.
- That asking, keeping and warning change no bubble, and that the warning moves no control.
- That refusals never pile up, and that on six upright phones, from 320 to 576 pixels wide, messages
  and the warning can be read, cover no control, and take no press from the sheet.
- That the sheet, the paints and the swatches show each scheme's true colors, in light, dark and
  both of Chromium's emulated contrast themes.
- That Chromium prints the paper's color without background graphics, from a saved SVG or the page.
- The count and the coverage that are shown, Undo, storage, the keys and touch.

`stet prove --thorough` checks the proofs, and `stet test --thorough --scripts` runs the tests.

## The code

It's all in site/src. The scripts in test/ need Python 3.10 or later, and drive the built page in
Chromium, for what Stet's test tabs can't do.

| Part | Files |
|-|-|
| The proved rules | area, layout, circle, overlap, ground, shapes, survey, foam, paints |
| The proved changes | poster, hiding, repainting, touched_shapes |
| Measuring the bubbles | coverage, aiming |
| The search | packing, room, middles, detail, disc, point |
| Gestures and pictures | marks, examples |
| Files and storage | svg_file, png_file, stored, runs, downloads |
| The page's state | studio, hand, effects, commands, messages |
| Its views | app, sheet, drawing, toolbox, settings_panel, print_panel, slider, help |

The page uses Stet's look, icons, dialog, toasts, tooltips, shortcuts and extra/undo. It leaves
extra/zoomable and extra/gestures, because they take a drag to mean panning, and here a drag paints.
Print size and Margin are the browser's own select and slider.
