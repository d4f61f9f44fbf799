// Why comparing neighbors finds the nearest mark.
part of marks

proof fn is_nearer_lower_by_quotient(square: Fraction, lower: Int, higher: Int) {
  require square.top >= 0, square.bottom > 0

  claim is_nearer_lower(square, lower, higher)
    == (square.top / (tenth * tenth * square.bottom) < lower * higher)

  quotient_bound(square.top, tenth * tenth * square.bottom, lower * higher)
}

proof fn beats_every_other(square: Fraction, marks: [Mark], at: Int) {
  require square.top >= 0, square.bottom > 0, 0 <= at < marks.size
  require every i in 0..marks.size {
    every j in i + 1..marks.size { marks[i] < marks[j] }
  }

  spec hundredths = square.top / (tenth * tenth * square.bottom)

  require at == 0 or hundredths >= marks[at - 1] * marks[at]
  require at == marks.size - 1 or hundredths < marks[at] * marks[at + 1]

  claim is_nearest(marks[at], square, marks)

  prove every i in 0..at { not is_nearer_lower(square, marks[i], marks[at]) } by {
    is_nearer_lower_by_quotient(square, marks[i], marks[at])
    mul_monotonic(marks[i], marks[at - 1], marks[at])
  }

  prove every i in at + 1..marks.size { is_nearer_lower(square, marks[at], marks[i]) } by {
    is_nearer_lower_by_quotient(square, marks[at], marks[i])
    mul_monotonic(marks[at + 1], marks[i], marks[at])
  }
}

pub proof fn keeps_order(low: Root, high: Root, stops: Stops) {
  require low.square().is_at_most(high.square())

  claim position_of(low, stops).rank() <= position_of(high, stops).rank()

  if position_of(low, stops) is :above {
    root.excess_keeps_order(low.square(), high.square(), 64 * one)
  } else if position_of(high, stops) is :below {
    root.excess_keeps_order(low.square(), high.square(), one)
  } else if position_of(low, stops) is :mark(a) and position_of(high, stops) is :mark(b) {
    fraction.order_is_transitive(fraction.whole(b * a * tenth * tenth), low.square(), high.square())
  }
}
