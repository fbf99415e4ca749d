# Bubbles in Every Gap

This is a web page for making posters out of circles. You paint broad strokes of color, and they
fill with touching bubbles, large ones along the middle and smaller ones in every gap. You can save
the result at its printed size, as an SVG of plain circles or as a PNG.

It's written in Stet, whose web pages are experimental, and it has only been tried in Chromium.

## Make a first poster

You need Stet, and Node 22.15 or later. Run this in the project's folder:

    stet run

1. Open http://127.0.0.1:8080. A first visit shows a fish that's made of 800 bubbles.
2. Click **Blank sheet**.
3. Drag across the sheet, and let go. Your stroke fills with yellow bubbles.
4. Click the red paint, which is the fourth, and drag a second stroke through the first.
5. Click **Pop**, and then a large bubble. Smaller ones take its place, and the rest stay put.
6. Choose **A4** as the print size.
7. Click **Save SVG**. You get bubbles.svg, which is 210 by 297 mm and has a circle for each bubble.

The browser keeps your poster for your next visit. Press `?` for help and the keys.

## What is proved, and what is only tested

The rest of this file uses these words:

- A **cell** is one square of the grid that you paint on. It's bare, or has one of eight paints. The
  paper's short side is 800 cells long. The code calls a paint a *pot*.
- A **mark** is one use of Brush, Shape or Eraser, from pressing to letting go.
- A **shape** is a patch of one paint, whose cells are joined side to side.
- A cell is **usable** if all of it is on the paper and clear of the margin. Paint on any other cell
  is **hidden**, and is no part of a shape.
- The **budget** is the most bubbles that a poster may have.

Stet proves that these hold for every poster:

- No two bubbles overlap.
- No bubble spills onto a bare cell or hidden paint, into the margin or off the paper, by however
  little.
- There are never more bubbles than the budget.
- Each bubble has the paint that covers most of the area under it. A tie goes to the paint with the
  lower number.
- No two of the eight paints are the same color.

It also proves the rules below that begin with **Proved**, such as that a pop moves no other bubble.
All the other rules are only tested. In particular, the proofs leave out these things:

- They don't say that paint gets any bubbles, or is filled well. An unproved search proposes the
  bubbles. Each one that it proposes, or that's read from storage, is checked as the page runs. That
  check is proved to refuse a bubble just when it would overlap, spill or go over the budget.
- They don't cover the controls, the keys, touch, Undo, storage, what's drawn or the saved files.
  Tests check that a gesture acts on the right cells or bubble, and that the page and both files
  show the poster's bubbles. They compare two PNGs pixel by pixel, apart from the rims.
- They count the area under a bubble in squares a hundredth of a cell wide, by whether their middles
  are in it. In tests against the true area, the chosen paint never trails another by over 0.2% of
  the circle, or by over 0.5% if its radius is between half a cell and one.
- They don't show that a change always finishes. One that panics leaves the poster as it was.

## The rules

### Marks and bubbles

- **Brush** paints a stroke, **Shape** fills an outline, and **Eraser** takes paint away. They
  change only usable cells. "Show the paint beneath" draws the cells.
- The largest bubbles go along a shape's middle, and corners and borders between colors get extra.
  Bubbles touch their neighbors to a twentieth of a cell. A shape's first bubble has no neighbor,
  and after pops or on a tight budget others may lack one.
- **Detail** sets how closely bubbles follow borders and corners, and how small they get. Changing
  it packs the whole sheet afresh.
- A mark *touches* a shape if it changes a cell in it or beside it, and that shape is packed afresh.
- **Proved:** a bubble whose center is in an untouched shape keeps its place and size, with two
  exceptions. It goes if it leaned over paint that was erased. It may also go to share the budget,
  but only if the count ends at four fifths of that, as is usual on a full poster. Then nothing
  takes its place, and each new bubble is in a touched shape, or takes space from a bubble whose
  shape was touched or whose paint was erased.

### Pop

- **Proved:** a pop leaves every other bubble's place, size and color as they were. It puts back at
  least one bubble, and never the popped one. Each new one takes some of its space, and is at least
  a cell wide. A pop is refused just when its bubble is under 1.3 cells wide.
- The refill covers at least 45% of the popped bubble's space.

### Recolor

- Recolor acts on the press, on the cell under the tool, even in a gap between bubbles. Choosing a
  paint leaves it as the tool.
- **Proved:** it gives the chosen paint to every cell of one shape, and changes no other cell,
  hidden or not. It never moves, resizes, adds or drops a bubble, and a bubble keeps its color
  unless some paint under it has changed. It's refused just when the cell is bare, isn't usable or
  has that paint already.
- Afterwards it's ordinary paint, and makes one shape with any of the same paint beside it.

### The budget and its warning

- The budget is from 50 to 3,000, and a fifth of it is held back for pops. Once that's spent, a pop
  leaves one smaller bubble. The next mark frees the fifth again by dropping bubbles, refills among
  them, so popping is best left until the painting is done.
- **Proved:** raising the budget leaves every bubble as it was. Lowering it adds none and changes
  none, and drops only as many as bring the count down to four fifths of it.
- The bubbles that go are the small ones. Those on borders and in corners last longer, but never
  outlast one that's over four times as wide. So on a tight budget, a thin line can leave a wider
  stroke little but its ends, and older lines turn to dots that don't touch.
- **Proved:** the budget is judged too small just when the count is at least four fifths of it and
  the coverage is under 80%.
- The coverage is the share of the paint that's under a bubble, as the page shows it. It goes by the
  whole sheet, so a starved thin line among broad shapes may not set off the warning.
- When the budget is too small, a warning beside the coverage says so. It advises raising the
  budget, unless that's 3,000 already. It changes no bubble, moves no control, and is never in a
  saved file.

### Colors and layout

- Any paint's color can be changed, which moves no bubble. So can the paper's, which may match a
  paint and so hide its bubbles.
- The *layout* is the print size, the orientation and the margin. A first visit has Square, Portrait
  and no margin, as does a poster from before there were layouts. That layout gives the very bubbles
  that the page gave then.
- **Print size** is Square (16 × 16 in), A4, A3, A2, Letter, 18 × 24 in or 24 × 36 in. It can be
  **Portrait** or **Landscape**, which makes no difference to Square. The long side has the largest
  even number of whole cells that fit, centered on it.
- **Margin** is 0 to 30 whole millimeters, and a faint line shows it. It changes when its slider is
  let go.
- **Proved:** paint is hidden just where its cell isn't wholly on the paper and clear of the margin.
  The papers' measurements are only tested.
- **Proved:** a change of layout leaves the paint on every cell as it was, hidden or not. If it
  hides and reveals none, every bubble keeps its place, size and color. Otherwise it keeps the
  proved rule for a mark, so the bubbles of a shape that it cuts or extends may all change.
- The design stays centered, and is packed as if one mark had erased what's hidden and painted
  what's revealed. The page says when paint is hidden. That paint isn't shown beneath the bubbles,
  doesn't count in the coverage, and comes back when its cells are usable again.
- **Proved:** a mark, a pop, a recoloring, and a change of budget, detail or layout all keep the
  colors. They keep the budget, the detail and the layout too, but for the one that's being changed.
  Of them all, only a change of layout alters the hidden paint.

### Starting again

- **Start again from** keeps the settings, clears hidden paint, and puts the example on the middle
  800 by 800 cells. Whatever falls in the margin is hidden. It asks first if the poster is *your own
  work*, and otherwise acts at once.
- **Proved:** a pop or a recoloring makes a poster your own work. So does a mark that changes some
  paint, unless it leaves none, not even hidden paint. A change of budget, detail or layout doesn't
  alter whether it's your work, and a picture to start from isn't.
- A change of colors doesn't alter that either, and nor does a refusal or a mark that changes no
  paint. A poster that has paint, and was stored before the page kept track, counts as your work.
- **Proved:** starting again replaces a poster that's known to be your own work only after a yes.
  This proof rests on Stet's experimental model of a page.
- "Replace" is the only yes. Asking, "Keep it" and Escape change nothing. While the page asks,
  nothing behind the question changes the poster, and a drag that ends meanwhile is dropped. Another
  tab can still change the poster, and the answer is then about the changed one.

### Undo, storage and files

- Each change to the poster is one step of Undo, including "Replace", and a refusal is none. Undo
  only goes back 60 steps, and not after you leave the page or change the poster in another tab. The
  question before "Replace" says so.
- The whole poster goes through Undo, Redo and a reload, and to another tab. That includes its
  settings, its hidden paint and whether it's your own work.
- Saved files show the whole paper with the design in its middle, and the margin but not its line.
- The SVG has nothing in it but circles, and gives its size in millimeters. The paper's color is its
  background. Chromium prints that color even with background graphics off, from the file or from
  the page, but other programs may ignore it.
- The PNG always has the paper's color. It has 300 pixels an inch for A4, A3 and Letter, and 200 for
  the others, and records that.

### The page

A *phone* is an upright window that's at most 576 pixels wide.

- The sheet has the paper's proportions, and fits the window. On a phone, the five tools are in
  sight with it.
- The keys can paint, pop and recolor too, and Shift makes an arrow move by one cell. They stop
  right on the sheet's edges, where Recolor takes the last cell that's on it.
- When a pop or a recoloring is refused, a message says why. Any refusal's message shows for five
  seconds, and takes the place of the last one. It never replaces or covers the notice that your
  changes couldn't be saved.
- In a window that's at most 992 pixels wide, the warning waits in sight, with the coverage, until
  you scroll down to its place. It waits over the title on a phone, and at the window's foot
  otherwise.
- On a phone, the notice lies over the title, and the warning then moves onto the sheet. Messages
  lie over the sheet, and have no ×. They and the warning let a press through. While the page is
  scrolled to its top, all three can be read and none covers a button. This is tested on six phones,
  from 320 to 576 pixels wide.
- The sheet, the paints and the schemes' swatches keep their true colors in light, dark and
  high-contrast modes. In high contrast, the sheet has an edge, the chosen paint and scheme have
  rings, and the rest follows the theme. This is tested in Chromium's two emulated contrast themes.

## Known limits

- A pinch on the sheet doesn't zoom. It paints, pops or recolors.
- The click that closes the color picker also acts on the sheet. A very quick click out of the
  picker can lose the new color, or save the old one.
- A mark made with Shift and the arrows can stop a cell short.
- Trying a margin or a size loses the pops in the shapes that it cuts. Undo brings them back.
- A small or thin mark may get no bubble, and the page doesn't say why.
- After many pops, raising the budget adds nothing until four fifths of it passes the count.
- About 100 long, thin lines on the largest sheet fill the browser's storage.
- On tablets and sideways phones, a message or the warning can cover a button, and a message can
  cover the warning. In a window 320 pixels wide, Save SVG runs 3 pixels off its edge.

## Working on it

    stet prove --thorough             # checks the proofs
    stet test --thorough --scripts    # runs the tests, which need Chromium and Python 3.10 or later
    stet release                      # writes the site to site/dist

The code is in site/src, with its tests beside it. The scripts in test/ drive the built page, for
what Stet's test tabs can't do. The code numbers cells from the top left of the middle 800 by 800,
so a cell keeps its number on every sheet. It measures bubbles in *ticks*, which are hundredths of a
cell.

| Part | Files |
|-|-|
| The proved rules | area, layout, circle, overlap, ground, shapes, survey, foam, paints |
| The proved changes | poster, hiding, repainting, touched_shapes |
| The search | packing, room, middles, detail, disc, point |
| The coverage and the warning's rule | coverage |
| Gestures and pictures | marks, aiming, examples |
| Files and storage | svg_file, png_file, stored, runs, downloads |
| The page's state | studio, hand, effects, commands, messages |
| Its views | app, sheet, drawing, toolbox, settings_panel, print_panel, slider, help |

The page uses Stet's look, icons, dialog, toasts, tooltips, shortcuts and extra/undo. It leaves
extra/zoomable and extra/gestures, because they take a drag to mean panning, and here a drag paints.
Print size and Margin are the browser's own select and slider.
