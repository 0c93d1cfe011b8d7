import ./best { solve }
import ./prices { standard }
import ./samples { cone, cuts_at, with_rot }

expect Score { earned: 9999, best: 10_000 }.marks() == 99
expect Score { earned: 0, best: 0 }.marks() == 100

test "other cuts that earn the best value get full marks too" {
  solution = solve(with_rot(cone(250, 60), 0, 4, 60), standard)
  expect score(solution, cuts_at([5, 60])).marks() == 100
  expect score(solution, cuts_at([2, 5, 60])).marks() == 100
  expect score(solution, cuts_at([4, 59])).marks() == 0
}

expect Score { earned: 2, best: 3 }.marks() == 66
