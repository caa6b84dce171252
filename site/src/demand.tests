test "a third and two thirds are exactly at a limit of one, in either direction" {
  sign = each(1, -1)
  terms: List<Term> = [Term { flux: sign, span: 3 }, Term { flux: 4 * sign, span: 6 }]
  expect not Demand { steady: 0, terms, lowest: -1, highest: 1 }.is_over()
}

test "a millionth of a microvolt too much is over, in either direction" {
  sign = each(1, -1)
  terms: List<Term> = [Term { flux: sign, span: 1_000_000 }]
  limit = 1_000_000_000_000
  expect Demand { steady: limit * sign, terms, lowest: -limit, highest: limit }.is_over()
}

test "a stretch lengthens each term's own span, and leaves the steady part" {
  terms: List<Term> = [Term { flux: 60_000_000, span: 10 }, Term { flux: -30_000_000, span: 20 }]
  demand = Demand { steady: 1_000_000, terms, lowest: -3_000_000, highest: 3_000_000 }
  expect (demand.volts(), demand.volts(10)) == (5.5, 3.0)
  expect demand.is_over(9) and not demand.is_over(10)
  expect demand.is_surely_over(0, 5) and not demand.is_surely_over(0, 10)
}

test "pulls that cancel are exactly at a limit of zero, and the least that's left is over it" {
  (sign, lowest, highest) = each((1, 0, 1000), (-1, -1000, 0))
  for (flux, is_over) in [(1_999_999, false), (2_000_000, false), (2_000_001, true)] {
    terms: List<Term> = [
      Term { flux: 1_000_000 * sign, span: 3_000_000 },
      Term { flux: -flux * sign, span: 6_000_000 },
    ]
    expect Demand { steady: 0, terms, lowest, highest }.is_over() == is_over
  }
}
