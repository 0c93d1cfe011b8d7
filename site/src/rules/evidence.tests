import ./best { solve }
import ./forest { grow }
import ./prices { standard }

test "a habit isn't held against a cut where it was right" {
  // These cuts cost 27.87, nothing and 2.33 euros.
  (solution, cuts) = (solve(grow(70), standard), Cuts.at([55, 110, 165]))
  expect examine(solution, cuts, :keeps_rot) == Evidence { chances: 1, followed: 1, cents: 2787 }
  expect examine(solution, cuts, :longest) == Evidence { chances: 1, followed: 1, cents: 233 }
  expect examine(solution, cuts, :shortest).followed == 0
}

expect not Evidence { chances: 1, followed: 1 }.shows_habit()
expect not Evidence { chances: 4, followed: 2 }.shows_habit()
expect Evidence { chances: 3, followed: 2 }.shows_habit()
