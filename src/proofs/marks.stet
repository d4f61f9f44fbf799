// Why comparing neighbors finds the nearest mark.
part of marks

proof fn beats_every_other(square: Fraction, marks: [Mark], at: Int) {
  require square.top >= 0, square.bottom > 0, 0 <= at < marks.size
  require every i in 0..marks.size {
    every j in i + 1..marks.size { marks[i] < marks[j] }
  }

  spec hundredths = square.top / (tenth * tenth * square.bottom)

  require at == 0 or hundredths >= marks[at - 1] * marks[at]
  require at == marks.size - 1 or hundredths < marks[at] * marks[at + 1]

  claim is_nearest(marks[at], square, marks)
}

pub proof fn keeps_order(low: Root, high: Root, stops: Stops) {
  require low.square().is_at_most(high.square())

  claim position_of(low, stops).rank() <= position_of(high, stops).rank()

  if position_of(low, stops) is :above {
    root.excess_keeps_order(low.square(), high.square(), 64 * one)
  } else if position_of(high, stops) is :below {
    root.excess_keeps_order(low.square(), high.square(), one)
  } else if position_of(low, stops) is :mark(a) and position_of(high, stops) is :mark(b) {
    fraction.order_is_transitive(fraction.whole(b * a * tenth * tenth), low.square(), high.square())
  }
}
