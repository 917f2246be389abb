expect Surd { whole: 1, roots: 2 }.plus(Surd { whole: 3, roots: -5 })
  == Surd { whole: 4, roots: -3 }

expect Surd { whole: 1, roots: 2 }.minus(Surd { whole: 3 }) == Surd { whole: -2, roots: 2 }
expect Surd { whole: 3, roots: 1 }.times_root_two() == Surd { whole: 2, roots: 3 }
expect Surd { whole: 1, roots: 1 }.to_float().to_fixed(6) == "2.414214"

test "numbers that nearly tie are still told apart" {
  expect Surd { whole: 19_601 }.rank() > Surd { roots: 13_860 }.rank()  // by 0.000026
  expect Surd { whole: 47_321 }.rank() < Surd { roots: 33_461 }.rank()  // by 0.000011
}
