import widgets/dialog
import widgets/shortcuts
import ./commands

pub view Help(on.close) {
  <dialog.Dialog class="help" aria-label="Help" on.close={on.close()}>
    // The help is longer than most windows, and would open at its end if the button had the focus.
    <h2 tabindex="-1" autofocus>"How it works"</h2>
    <p>
      "The largest bubbles go along the middle of each shape, and smaller ones fill the gaps. "
      "Corners, and borders between colors, get more than their share."
    </p>
    <p>
      "A fifth of the budget is held back, so that a popped bubble can be refilled without moving "
      "any other. Painting on a shape packs it afresh, and a mark anywhere frees that fifth again "
      "by dropping small bubbles, refills among them. So popping is best left until the painting "
      "is done."
    </p>
    <h2>"Recoloring"</h2>
    <p>
      "Choose Recolor and a paint, and press on a shape to give all of it that paint. A shape is a "
      "patch of one paint that's joined side to side. Its bubbles stay just where they are, refills "
      "included. Other shapes keep their paint, and so does whatever is hidden."
    </p>
    <h2>"Printing"</h2>
    <p>
      "Print size chooses the paper, and Portrait or Landscape turns it. Square is 16 × 16 in. "
      "Margin keeps paint and bubbles that far from the paper's edges. Its faint line is never "
      "saved. Saved files show the whole paper, and open at its true size."
    </p>
    <p>
      "When you change these, the design stays centered, and is never stretched or turned. Paint "
      "that no longer fits is hidden and kept, and comes back when there's room for it again."
    </p>
    <p>
      "The SVG holds nothing but circles, so the paper's color is its background. Chromium prints "
      "that, but other programs may ignore it. The PNG always has the paper's color."
    </p>
    <h2>"Keys"</h2>
    <p>
      "1 to 8 pick a paint. On the sheet, the arrows move the tool, in fine steps with Shift, and "
      "Space puts it down and lifts it. Escape drops an unfinished mark. Hold Shift as you drag "
      "for a straight line."
    </p>
    <shortcuts.Sheet commands={commands.listed}/>
    <button class="primary" on.click={on.close()}>"Got it"</button>
  </dialog.Dialog>
}
