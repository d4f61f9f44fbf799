// A card to tape to the flash: the distances that get each of a lens's marks.
part proofs/card

import ./curve { Curve, Distance }
import ./exposure { Gain }
import ./marks { Mark, Position, Stops }
import ./number { Number }
import ./ticks

// The card covers the whole multiples of this distance.
pub type Spacing = Number where it > 0

pub data Line { mark: Mark, first: Distance, last: Distance }

spec fn is_in_range(fitted: Curve, distance: Int) -> Bool {
  fitted.nearest().distance <= distance <= fitted.farthest().distance
}

// The line's ends are multiples in the measured range, and all that it covers gets its mark.
pub spec fn Line.is_right(self, fitted: Curve, gain: Gain, stops: Stops, step: Spacing) -> Bool {
  @first <= @last
    and @first % step == 0
    and @last % step == 0
    and is_in_range(fitted, @first)
    and is_in_range(fitted, @last)
    and every distance: Number {
      if @first <= distance <= @last
          and position_at(fitted, gain, stops, distance) returns position {
        position == :mark(@mark)
      }
    }
}

// The lines go outward with no overlap, and no two have the same mark.
pub spec fn is_ordered(card: [Line]) -> Bool {
  every i in 0..card.size {
    every j in i + 1..card.size { card[i].last < card[j].first and card[i].mark > card[j].mark }
  }
}

// Each multiple in the measured range that has a mark, and is nearer than `limit`, is on a line.
pub spec fn covers(
  card: [Line],
  fitted: Curve,
  gain: Gain,
  stops: Stops,
  step: Spacing,
  limit: Int,
) -> Bool {
  every distance: Number {
    if distance % step == 0
        and distance < limit
        and is_in_range(fitted, distance)
        and position_at(fitted, gain, stops, distance) returns :mark(_) {
      any line in card { line.first <= distance <= line.last }
    }
  }
}

// A mark never rises with distance, so the multiples that share one are a single run.
pub fn lines(fitted: Curve, gain: Gain, stops: Stops, step: Spacing) -> List<Line> {
  claim never panics except ["deep recursion"]
  claim terminates
  claim every line in result { line.is_right(fitted, gain, stops, step) }
  claim is_ordered(result)
  claim covers(result, fitted, gain, stops, step, fitted.farthest().distance + 1)

  var card = List<Line>()
  var first = (fitted.nearest().distance + step - 1) / step * step
  while first <= fitted.farthest().distance {
    invariant first >= fitted.nearest().distance and first % step == 0
    invariant every line in card {
      line.is_right(fitted, gain, stops, step) and line.last < first
    }

    invariant is_ordered(card) and card.size <= 640
    invariant covers(card, fitted, gain, stops, step, first)
    invariant if card.last() is some(line) { card.size <= 641 - line.mark }
    invariant if first <= fitted.farthest().distance
        and position_at(fitted, gain, stops, first) returns position {
      every line in card { line.mark > position.rank() }
    }

    decreases fitted.farthest().distance - first

    position = position_at(fitted, gain, stops, first)
    last = last_in_run(fitted, gain, stops, step, first)
    proof run_is_level(fitted, gain, stops, first, last)
    proof next_multiple(last, step)
    if position is :mark(mark) { card.push(Line { mark, first, last }) }
    first = last + step
  }

  card
}

// Returns the last multiple in the measured range that has the same position as `first`. There can
// be 10³⁶ multiples, so it's found by halving.
fn last_in_run(
  fitted: Curve,
  gain: Gain,
  stops: Stops,
  step: Spacing,
  first: Distance,
) -> Distance {
  proved require is_in_range(fitted, first) and first % step == 0

  claim first <= result <= fitted.farthest().distance and result % step == 0
  claim position_at(fitted, gain, stops, result) returns _
  claim position_at(fitted, gain, stops, result) == position_at(fitted, gain, stops, first)
  claim if result + step <= fitted.farthest().distance {
    position_at(fitted, gain, stops, result + step).rank()
      < position_at(fitted, gain, stops, first).rank()
  }

  position = position_at(fitted, gain, stops, first)
  var low = first / step, high = fitted.farthest().distance / step + 1
  while high - low > 1 {
    invariant 0 <= low < high <= fitted.farthest().distance / step + 1
      and first <= low * step <= fitted.farthest().distance
    invariant position_at(fitted, gain, stops, low * step) returns _
      and position_at(fitted, gain, stops, low * step) == position
    invariant high * step > fitted.farthest().distance
      or (high * step >= first
        and position_at(fitted, gain, stops, high * step) returns _
        and position_at(fitted, gain, stops, high * step).rank() < position.rank())

    middle = low + (high - low) / 2
    prove first <= middle * step <= fitted.farthest().distance
    found = position_at(fitted, gain, stops, middle * step)
    proof never_rises_at_any_gain(fitted, stops, first, middle * step, gain, gain)
    if found == position { low = middle } else { high = middle }
  }

  low * step
}

// This is what `aperture --stops` prints.
fn position_at(fitted: Curve, gain: Gain, stops: Stops, distance: Number) -> Position {
  proved require is_in_range(fitted, distance)

  claim never panics except ["deep recursion"]
  claim result == marks.position_of(fitted.exact_aperture_at(ticks.of(distance), gain), stops)

  aperture = fitted.exact_aperture_at(ticks.of(distance), gain) catch _ {
    panic("the distance is in range")
  }

  marks.position_of(aperture, stops)
}
