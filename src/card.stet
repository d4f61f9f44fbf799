// A card to tape to the flash: the distances that get each of a lens's marks.
part proofs/card

import ./curve { Curve, Distance }
import ./exposure { Gain }
import ./marks { Mark, Position, Stops }
import ./number { Number, one }
import ./ticks { Tape }

// The card covers the whole multiples of this distance. All its distances are on one tape.
pub type Spacing = Number where it > 0

pub data Line { mark: Mark, first: Distance, last: Distance }

// The line's ends are multiples in the measured range, and all that it covers gets its mark.
pub spec fn Line.is_right(
  self,
  fitted: Curve,
  gain: Gain,
  stops: Stops,
  tape: Tape,
  step: Spacing,
) -> Bool {
  @first <= @last
    and @first % step == 0
    and @last % step == 0
    and fitted.is_in_range(tape.ticks(@first))
    and fitted.is_in_range(tape.ticks(@last))
    and every distance: Number {
      if @first <= distance <= @last
          and position_at(fitted, gain, stops, tape, distance) returns position {
        position == :mark(@mark)
      }
    }
}

// The lines go outward with no overlap, and no two have the same mark.
pub spec fn is_ordered(card: [Line]) -> Bool {
  every i in 0..card.size {
    every j in i + 1..card.size { card[i].last < card[j].first and card[i].mark > card[j].mark }
  }
}

// Each multiple in the measured range that has a mark, and is nearer than `limit`, is on a line.
pub spec fn covers(
  card: [Line],
  fitted: Curve,
  gain: Gain,
  stops: Stops,
  tape: Tape,
  step: Spacing,
  limit: Int,
) -> Bool {
  every distance: Number {
    if distance % step == 0
        and distance < limit
        and fitted.is_in_range(tape.ticks(distance))
        and position_at(fitted, gain, stops, tape, distance) returns :mark(_) {
      any line in card { line.first <= distance <= line.last }
    }
  }
}

// A mark never rises with distance, so the multiples that share one are a single run.
pub fn lines(fitted: Curve, gain: Gain, stops: Stops, tape: Tape, step: Spacing) -> List<Line> {
  proved require fitted.fits(tape)

  claim never panics except ["deep recursion"]
  claim terminates
  claim every line in result { line.is_right(fitted, gain, stops, tape, step) }
  claim is_ordered(result)
  claim covers(result, fitted, gain, stops, tape, step, one * one)

  nearest = tape.rounded_up(ticks.of(fitted.nearest().distance), 1)
  farthest = tape.rounded_down(ticks.of(fitted.farthest().distance), 1)
  var card = List<Line>()
  var first = (nearest + step - 1) / step * step
  while first <= farthest {
    invariant first >= nearest and first % step == 0
    invariant every line in card {
      line.is_right(fitted, gain, stops, tape, step) and line.last < first
    }

    invariant is_ordered(card)
    invariant covers(card, fitted, gain, stops, tape, step, first)

    // Each line's mark is lower than the one before, so there are no more lines than tenths from
    // the last mark up to the highest. That shows that `push` never outgrows a list.
    invariant if card.last() is some(line) { card.size <= marks.highest - line.mark + 1 }

    invariant if first <= farthest
        and position_at(fitted, gain, stops, tape, first) returns position {
      every line in card { line.mark > position.rank() }
    }

    decreases farthest - first

    position = position_at(fitted, gain, stops, tape, first)
    last = last_in_run(fitted, gain, stops, tape, step, first, farthest)
    proof run_is_level(fitted, gain, stops, tape, first, last)
    proof next_multiple(last, step)
    if position is :mark(mark) { card.push(Line { mark, first, last }) }
    first = last + step
  }

  card
}

// Returns the last multiple up to `farthest` that has the same position as `first`. There can
// be 10³⁶ multiples, so it's found by halving.
fn last_in_run(
  fitted: Curve,
  gain: Gain,
  stops: Stops,
  tape: Tape,
  step: Spacing,
  first: Distance,
  farthest: Distance,
) -> Distance {
  proved require fitted.is_in_range(tape.ticks(first)) and first % step == 0
  proved require fitted.is_in_range(tape.ticks(farthest)) and first <= farthest

  claim first <= result <= farthest and result % step == 0
  claim position_at(fitted, gain, stops, tape, result) returns _
  claim position_at(fitted, gain, stops, tape, result)
    == position_at(fitted, gain, stops, tape, first)
  claim if result + step <= farthest {
    position_at(fitted, gain, stops, tape, result + step).rank()
      < position_at(fitted, gain, stops, tape, first).rank()
  }

  position = position_at(fitted, gain, stops, tape, first)
  var low = first / step, high = farthest / step + 1
  while high - low > 1 {
    invariant 0 <= low < high <= farthest / step + 1 and first <= low * step <= farthest
    invariant position_at(fitted, gain, stops, tape, low * step) returns _
      and position_at(fitted, gain, stops, tape, low * step) == position
    invariant high * step > farthest
      or (high * step >= first
        and position_at(fitted, gain, stops, tape, high * step) returns _
        and position_at(fitted, gain, stops, tape, high * step).rank() < position.rank())

    middle = low + (high - low) / 2
    prove first <= middle * step <= farthest
    found = position_at(fitted, gain, stops, tape, middle * step)
    proof never_rises_at_any_gain(fitted, stops, tape, first, middle * step, gain, gain)
    if found == position { low = middle } else { high = middle }
  }

  low * step
}

// This is what `aperture --stops` prints.
fn position_at(fitted: Curve, gain: Gain, stops: Stops, tape: Tape, distance: Number) -> Position {
  proved require fitted.is_in_range(tape.ticks(distance))

  claim never panics except ["deep recursion"]
  claim result == marks.position_of(fitted.exact_aperture_at(ticks.of(distance, tape), gain), stops)

  aperture = fitted.exact_aperture_at(ticks.of(distance, tape), gain) catch _ {
    panic("the distance is in range")
  }

  marks.position_of(aperture, stops)
}
