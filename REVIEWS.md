# Reviews

## 2027-01-09, of a4c53c7

One small bug was found, in the layout. None of the proved rules was seen to fail. Places are in
cells, and each case begins on a first visit.

### What was tried

All of it was on the built page, in Chromium.

- About 2,000 random steps with every tool, setting and paper, and with Undo, Redo, reloads and Save
  SVG. After each, a separate checker looked at overlap, spills, the margin, the count, colors,
  coverage and hidden paint, and at what a pop, a recoloring or Undo had changed.
- About 2,000 more steps, looking for holes that the packing had missed, and some 600 pops. The
  worst refill covered 53% of its space.
- Two tabs, a frozen tab, Back to a cached page, closing the browser just after a stroke, and
  storage that's full or cut short.
- The largest sheet at a budget of 3,000, filled, with a scribble of 1,800 points, and with over 100
  thin lines. No step took more than 2 seconds.
- Shortcuts from each kind of control, interrupted drags, the PNG's size, and eleven window sizes.

### Bugs

**1. On a short phone, the budget's warning hides all five tools, and takes their taps.**

- **Input:** in a touch window of 375 by 553, which is among those that sheet.tests tries, set the
  budget to 100. With the page scrolled to its top, tap where Pop is. The tools are hidden at 360 by
  560 too, and on A4 as on Square.
- **Right answer:** the tools are in sight, and Pop is chosen, as happens at a budget of 1,000, or
  at 390 by 664. README.md says "On an upright phone, the five tools are in sight with it", and
  TICKET.md asks for that.
- **What it did:** the warning lay over the whole row of tools, apart from their top edges. The tap
  did nothing, and Brush stayed the tool. The warning can't be closed, but scrolling down a little
  brings the tools out from under it.

### For the owner to decide

These keep to README.md, but could hurt a user.

1. **Should replaced work be harder to lose?** The question says "Undo can bring it back, but only
   until you leave this page", yet it can go sooner. After "Replace", choosing a color scheme in
   another tab ends Undo in this one. So does running Margin up to 30 and back with the arrow keys,
   which uses all 60 steps. Either way the poster is gone for good.
2. **Should Help say that trying a margin or a size can cost pops?** On Sunset sail, pop the sea at
   (400, 600), and set the margin to 1 and back to 0. The paint is as it was, but 374 of the 834
   bubbles are gone or replaced. Undo brings them back. Help says only that the paint is kept.
3. **Should the page say when a mark gets no bubble?** In none of these does it say why:
   - On Loose, a dab of size 10 to 25 in the middle of a size 240 dab of another paint gets no
     bubble of its color, with over 900 to spare. Balanced gives it some.
   - On a blank sheet, a Shape of 600 by 3 cells gets none, and the sheet still says "Brush a shape
     here".
   - On Sunset sail, with Loose and a budget of 100, a size 10 line from (300, 30) to (760, 30) gets
     none. The coverage is 86%, so there's no warning.
4. **Should the warning say how far to raise the budget?** Pop the 40 largest bubbles of Sunset
   sail. That spends the budget, the coverage falls to 79%, and the page says "Raise it to fill
   more". Raising it from 1,000 to 1,250 adds nothing, and 1,300 is the first that does.
5. **Is the browser's 5 MB enough?** About 100 thin lines down the length of a 24 × 36 in sheet fill
   it. The page says "Your changes couldn't be saved on this device", and a reload loses them.
