// A card to tape to the flash: the distances that get each of a lens's marks.
import ./curve { Curve, Distance }
import ./exposure { Gain }
import ./marks { Mark, Position, Stops }
import ./number { Number }

// The card covers the whole multiples of this distance.
pub type Spacing = Number where it > 0

pub data Line { mark: Mark, first: Distance, last: Distance }

// A mark never rises with distance, so the multiples that share one are a single run. There can be
// 10³⁶ multiples, so each run's end is found by halving.
pub fn lines(fitted: Curve, gain: Gain, stops: Stops, step: Spacing) -> List<Line> {
  var card = List<Line>()
  var first = (fitted.nearest().distance + step - 1) / step
  end = fitted.farthest().distance / step + 1
  while first < end {
    position = position_at(fitted, gain, stops, first * step)
    var last = first, next = end
    while next - last > 1 {
      middle = last + (next - last) / 2
      if position_at(fitted, gain, stops, middle * step) == position {
        last = middle
      } else {
        next = middle
      }
    }

    if position is :mark(mark) {
      card.push(Line { mark, first: first * step, last: last * step })
    }

    first = next
  }

  card
}

fn position_at(fitted: Curve, gain: Gain, stops: Stops, distance: Number) -> Position {
  aperture = fitted.exact_aperture_at(distance, gain) catch _ { panic("the distance is in range") }
  marks.position_of(aperture, stops)
}
