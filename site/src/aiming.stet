// Which bubble a tool is aimed at.
import ./disc { disc_of }
import ./foam { Foam }
import ./point { Point }

// The position in the foam of the bubble at a point, or else of the nearest one within `slop`
// cells.
pub fn bubble_at(foam: Foam, point: Point, slop: F64) -> Size? {
  var found: Size? = none, least = slop
  for index, bubble in foam.bubbles {
    distance = disc_of(bubble.circle).distance_to(point)
    if distance < least {
      found = index
      least = distance
    }
  }

  found
}
