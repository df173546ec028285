import ./counts { Counts }

test "counts add up past the largest Int, and the longest stall is the longest of any" {
  most = Int.max_value()
  counts = Counts { delivered: most, abandoned: 1, lost: 2, crossed: 3, collisions: 5 }
  outcome = Outcome { offered: i128(most) + 7, waiting: 4, counts, longest_stall: 9 }
  var totals = Totals.of([outcome])
  totals.add([Outcome { ..outcome, longest_stall: 8 }])
  expect totals.count_cells()
    == ["18446744073709551628", "18446744073709551614", "2", "4", "8", "10"]
  expect totals.undetected() == 10 and totals.longest_stall == 9
}
