// The f-numbers that are marked on a lens.
part proofs/marks

import ./fraction { Fraction }
import ./number { Number, one }
import ./root { Root }

pub type Stops = full | third

// A mark's f-number, in tenths.
pub type Mark = Int where 10 <= it <= highest

pub const highest = 640  // This is f/64.

const tenth = 100_000_000_000_000_000

const full_stops: List<Mark> = [10, 14, 20, 28, 40, 56, 80, 110, 160, 220, 320, 450, 640]

const third_stops: List<Mark> = [
  10, 11, 12, 14, 16, 18, 20, 22, 25, 28, 32, 35, 40, 45, 50, 56, 63, 71,
  80, 90, 100, 110, 130, 140, 160, 180, 200, 220, 250, 290, 320, 360, 400, 450, 510, 570, 640,
]

pub fn Stops.marks(self) -> List<Mark> {
  claim result.size >= 2 and result[0] == 10 and result[result.size - 1] == highest
  claim every i in 0..result.size {
    every j in i + 1..result.size { result[i] < result[j] }
  }

  match self {
    :full => full_stops
    :third => third_stops
  }
}

pub fn aperture_of(mark: Mark) -> Number { i128(mark) * tenth }

// Where an f-number falls on the lens.
pub type Position = below | mark(Mark) | above

// Puts positions in the order of their f-numbers.
pub spec fn Position.rank(self) -> Int {
  match self {
    :below => 0
    :mark(mark) => mark
    :above => highest + 1
  }
}

// By ratio, √square is nearer to the lower of these two marks.
pub spec fn is_nearer_lower(square: Fraction, lower: Int, higher: Int) -> Bool {
  square.top < lower * higher * (tenth * tenth * square.bottom)
}

// No other mark is nearer by ratio, and a tie goes to the higher.
pub spec fn is_nearest(mark: Mark, square: Fraction, marks: [Mark]) -> Bool {
  marks.has(mark) and every other in marks {
    (if other > mark { is_nearer_lower(square, mark, other) })
      and (if other < mark { not is_nearer_lower(square, other, mark) })
  }
}

pub fn position_of(aperture: Root, stops: Stops) -> Position {
  claim (result is :below) == (root.excess(aperture.square(), one) < 0)
  claim (result is :above) == (root.excess(aperture.square(), 64 * one) > 0)

  claim if result is :mark(mark) { is_nearest(mark, aperture.square(), stops.marks()) }

  if aperture.compare(one) < 0 { return :below }
  if aperture.compare(64 * one) > 0 { return :above }

  // Rounding down changes no comparison with a whole number.
  square = aperture.square_in(tenth)
  marks = stops.marks()
  for at in 0..marks.size - 1 {
    // This mark is at least as near as the one before it.
    invariant at == 0 or square >= marks[at - 1] * marks[at]

    if square < marks[at] * marks[at + 1] {
      proof beats_every_other(aperture.square(), marks, at)
      return :mark(marks[at])
    }
  }

  :mark(marks[marks.size - 1])
}
