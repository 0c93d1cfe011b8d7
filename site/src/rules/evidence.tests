import ./best { solve }
import ./forest { grow }
import ./prices { standard }

test "a habit isn't held against a cut where it was right" {
  // These cuts cost 27.87, nothing and 2.33 euros.
  (solution, cuts) = (solve(grow(70), standard), Cuts.at([55, 110, 165]))
  expect examine(solution, cuts, :keeps_rot) == Evidence { chances: 1, followed: 1, cents: 2787 }
  expect examine(solution, cuts, :longest) == Evidence { chances: 1, followed: 1, cents: 233 }
  expect examine(solution, cuts, :shortest).followed == 0
}

test "a sure loss of 20 cents is a trap, and one of 19 isn't" {
  solution = solve(grow(70), standard)
  expect examine(solution, Cuts.at([130, 185]), :longest)
    == Evidence { chances: 1, followed: 1, cents: 20 }
  expect solution.cost(114, 145) == 19
  expect examine(solution, Cuts.at([114, 145]), :shortest) == Evidence {}
}

test "it's no trap if one of the habit's cuts was right, though she took another" {
  // Dumping the rot at 1.7 m would have cost nothing.
  solution = solve(grow(70), standard)
  expect solution.cost(0, 22) == 928
  expect examine(solution, Cuts.at([22]), :dumps_rot) == Evidence {}
}

test "rot that's cut out of the middle of a stem counts as dumped" {
  // The rot runs from 9.3 to 10.5 m. She stops a log at 9.1 m, and wastes the next 1.5 m.
  solution = solve(grow(39), standard)
  expect examine(solution, Cuts.at([5, 36, 91, 106, 143]), :dumps_rot)
    == Evidence { chances: 1, followed: 1, cents: 112 }
}

expect not Evidence { chances: 1, followed: 1 }.shows_habit()
expect not Evidence { chances: 4, followed: 2 }.shows_habit()
expect Evidence { chances: 3, followed: 2 }.shows_habit()
