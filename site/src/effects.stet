// What the sheet draws besides the poster. None of it is undone, stored or saved in a file.
import ./area { Area, everywhere }
import ./foam { Bubble }
import ./marks { Mark }

// The newest marks show as wet paint while their bubbles grow. A new serial starts that afresh.
// They were cut off at the edge of `area`, as an example is at the square's.
pub data WetPaint { serial: Int, marks: List<Mark>, area: Area }

pub var wet = WetPaint { serial: 0, marks: [], area: everywhere }

// The bubble that was last popped, while it bursts.
pub var bursting: Bubble? = none

// This is the switch "Show the paint beneath".
pub var shows_paint = false

pub fn show_wet(take marks: List<Mark>, area: Area = everywhere) {
  @wet = WetPaint { serial: @wet.serial + 1, marks, area }
  @bursting = none
}

pub fn show_burst(bubble: Bubble) { @bursting = bubble }

// Wet paint and a burst have to go when the paint under them may have changed.
pub fn clear() { show_wet([]) }

pub fn show_paint(is_shown: Bool) { @shows_paint = is_shown }
