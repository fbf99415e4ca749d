# Reviews

## 2027-01-09, of a4c53c7

One small bug was found, in the layout. None of the proved rules was seen to fail. Places are in
cells, and each case begins on a first visit.

### What was tried

All of it was on the built page, in Chromium.

- About 2,000 random steps with every tool, setting and paper, and with Undo, Redo, reloads and Save
  SVG. After each, a separate checker looked at overlap, spills, the margin, the count, colors,
  coverage and hidden paint, and at what a pop, a recoloring or Undo had changed.
- About 2,000 more steps, looking for holes that the packing had missed, and some 600 pops. The
  worst refill covered 53% of its space.
- Two tabs, a frozen tab, Back to a cached page, closing the browser just after a stroke, and
  storage that's full or cut short.
- The largest sheet at a budget of 3,000, filled, with a scribble of 1,800 points, and with over 100
  thin lines. No step took more than 2 seconds.
- Shortcuts from each kind of control, interrupted drags, the PNG's size, and eleven window sizes.

### Bugs

**1. On a short phone, the budget's warning hides all five tools, and takes their taps.**

- **Input:** in a touch window of 375 by 553, which is among those that sheet.tests tries, set the
  budget to 100. With the page scrolled to its top, tap where Pop is. The tools are hidden at 360 by
  560 too, and on A4 as on Square.
- **Right answer:** the tools are in sight, and Pop is chosen, as happens at a budget of 1,000, or
  at 390 by 664. README.md says "On an upright phone, the five tools are in sight with it", and
  TICKET.md asks for that.
- **What it did:** the warning lay over the whole row of tools, apart from their top edges. The tap
  did nothing, and Brush stayed the tool. The warning can't be closed, but scrolling down a little
  brings the tools out from under it.

### For the owner to decide

These keep to README.md, but could hurt a user.

1. **Should replaced work be harder to lose?** The question says "Undo can bring it back, but only
   until you leave this page", yet it can go sooner. After "Replace", choosing a color scheme in
   another tab ends Undo in this one. So does running Margin up to 30 and back with the arrow keys,
   which uses all 60 steps. Either way the poster is gone for good.
2. **Should Help say that trying a margin or a size can cost pops?** On Sunset sail, pop the sea at
   (400, 600), and set the margin to 1 and back to 0. The paint is as it was, but 374 of the 834
   bubbles are gone or replaced. Undo brings them back. Help says only that the paint is kept.
3. **Should the page say when a mark gets no bubble?** In none of these does it say why:
   - On Loose, a dab of size 10 to 25 in the middle of a size 240 dab of another paint gets no
     bubble of its color, with over 900 to spare. Balanced gives it some.
   - On a blank sheet, a Shape of 600 by 3 cells gets none, and the sheet still says "Brush a shape
     here".
   - On Sunset sail, with Loose and a budget of 100, a size 10 line from (300, 30) to (760, 30) gets
     none. The coverage is 86%, so there's no warning.
4. **Should the warning say how far to raise the budget?** Pop the 40 largest bubbles of Sunset
   sail. That spends the budget, the coverage falls to 79%, and the page says "Raise it to fill
   more". Raising it from 1,000 to 1,250 adds nothing, and 1,300 is the first that does.
5. **Is the browser's 5 MB enough?** About 100 thin lines down the length of a 24 × 36 in sheet fill
   it. The page says "Your changes couldn't be saved on this device", and a reload loses them.

## 2027-01-09, second review, of 2213236

Four small bugs were found, all in the controls. None breaks a proved rule. The code is the same as
in the review above, so its bug and its questions still stand. Each case begins on a first visit.

### What was tried

This looked where the first review didn't, on the built page in Chromium. Touch, the pen and
high-contrast mode were emulated.

- The browser's own color picker, high-contrast and dark modes, and messages on four phone sizes.
- Two fingers, a pen, other keyboard layouts, and keys while Help or the question is open. Redo, the
  right button and turning the phone, each during a stroke.
- Posters stored by the builds of 732acc0 and 3c064af, which came back whole. Back to a page that
  wasn't cached, blocked storage, and storage cleared from another tab.
- Each size's PNG against its SVG, in both orientations, at four points just inside every rim. They
  all agreed. An A4 SVG was also opened and printed.
- Whether circles touch, in the examples and in strokes of four widths, at each detail. On 12 random
  posters, the budget went down to 50 and back, and no bubble outlasted one four times as wide.
- Memory and a slow device, on the largest sheet. Sixty steps of Undo held about 150 MB. With the
  processor slowed six times, no step took over 2.2 seconds.

### Bugs

**1. In high-contrast mode, the paints can't be told apart, and the paper has the wrong color.**

- **Input:** turn on forced colors, as Windows' contrast themes do. Click Sunset sail, and with a
  dark theme, Print shop too.
- **Right answer:** each paint's button shows its color, since that's all there is to choose it by.
  The sheet has the paper's color, as the saved files do.
- **What it did:** the seven paints that weren't chosen were identical empty rings, and the other
  schemes had no swatches. The sheet had no edge, and was the theme's white or black whatever the
  paper. So the sails were cream on white, or navy on black, and could hardly be seen.

**2. On a phone, Recolor's messages cover the paints and the tools, and take their taps.**

- **Input:** in a touch window of 390 by 664, the ticket's own, click Sunset sail and scroll to the
  top. Choose Recolor, and tap the sun at (297, 320). The page says that it already has this paint,
  so tap Paint 4.
- **Right answer:** Paint 4 is chosen. The five tools stay in sight too, as README.md and TICKET.md
  say.
- **What it did:** the message lay over all eight paints, and Paint 2 stayed chosen. Each refusal
  adds a message, even the same one, so two taps on the sky at (560, 60) hid all five tools as well.
  At 375 by 553 one message hides them. A message goes after about five seconds, or can be closed.
  At 390 by 844 nothing was covered.

**3. A very quick click out of the color picker loses the new color, or saves the old one.**

- **Input:** click Sunset sail, open "This paint", and pick another color for Paint 2. With the
  picker still open, click Paint 7 or Save SVG, holding the button down for 10 ms or less. A tap on
  a trackpad may be that short, though no real one was tried.
- **Right answer:** Paint 2 has the new color, on the page and in the file. That's what happens with
  a click of 30 ms or more, or by touch.
- **What it did:** after Paint 7, Paint 2 was still #ffc93c, and nothing was said. After Save SVG,
  the page took the new color, but the file didn't have it.

**4. A mark made with Shift and the arrows can stop a cell short of the tool.**

- **Input:** click Blank sheet, set the brush to 10, and focus the sheet. Press Space, Shift+Right
  five times, and Space.
- **Right answer:** the tool went from 400 to 405, so columns 395 to 409 are painted. README.md says
  that the keys can paint, and that Shift moves by one cell.
- **What it did:** it painted 395 to 408, just as four presses do. A Shape loses its corners too:
  seven such steps right, down and left paint 44 cells of the 49.

### For the owner to decide

1. **Should Help say that a printed SVG may lack the paper's color?** It says "Saved files show the
   whole paper". The SVG has that color only as a background style, which keeps the file to plain
   circles. Chromium shows it, but leaves it out when printing without background graphics, so
   Midnight's cream sails are printed on white. The PNG has the color in its pixels.
2. **Should a pinch on the sheet change the poster?** It doesn't zoom. With Brush it paints, with
   Pop it pops a bubble under each finger, and with Recolor it recolors a shape under each. A pinch
   on Sunset sail's sun and sea with Paint 1 recolored 226 bubbles, and took two Undos to take back.
3. **Should the click that closes the color picker also paint?** A picked color doesn't show in the
   bubbles until the picker closes, so it's natural to click on the sheet. With Brush, that leaves a
   dab, and packs the shapes that it touches afresh. On Sunset sail's sea at (400, 600), it cost 174
   bubbles their places. Undo brings them back.
