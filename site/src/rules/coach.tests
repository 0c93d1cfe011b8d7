import ./prices { standard }
import ./samples { list_to_try }

fn numbers(first: Int, count: Int) -> List<StemNumber> {
  List.filled_by(count, at => StemNumber(first + at))
}

// An attempt by someone who has just this habit, or by a perfect operator.
fn attempt_by(habit: Habit?, number: StemNumber) -> Attempt {
  solution = solve(grow(number), habit.map(list_to_try) else standard)
  cuts = habit?.cuts(solution) else solution.best_cuts()
  Attempt { number, target: none, score: score(solution, cuts), findings: findings(solution, cuts) }
}

fn attempts_by(habit: Habit?) -> List<Attempt> {
  numbers(9, recent_stems).map(number => attempt_by(habit, number))
}

test "an operator with one habit is found to have that one, until she has broken it" {
  habit = each(Habit.all)
  expect costliest_habit(attempts_by(habit)) == habit
  expect costliest_habit(attempts_by(habit) + attempts_by(none)) is none
}

// This trainee isn't driven by the code's idea of a habit. She makes the best cuts for a mill
// that's stricter than the real one, and takes no rot at all. She may take her waste off in slices
// of half a meter.
fn attempt_selling_no_rot(number: StemNumber, is_slicing: Bool) -> Attempt {
  var strict = copy standard
  for edit limits in strict.limits { limits.max_rot = 0 }
  solution = solve(grow(number), standard)
  var cuts = solve(solution.stem, strict).best_cuts()
  for piece in divide(solution.stem, strict, cuts).pieces {
    if is_slicing and piece.sale is none {
      for mark in piece.from + 5..piece.to by 5 { cuts.add(mark) }
    }
  }

  Attempt { number, target: none, score: score(solution, cuts), findings: findings(solution, cuts) }
}

// Some runs of 8 stems have too little rot to show it twice.
test "a trainee who never sells rot is found to dump it, in most runs of 8 stems" {
  set_time_limit(120s)
  is_slicing = each(false, true)
  attempts = numbers(1, 320).map(number => attempt_selling_no_rot(number, is_slicing))
  found = List.filled_by(40, run => costliest_habit(attempts[8 * run..8 * run + 8]))
  expect found.count(habit => habit == Habit.dumps_rot) >= 30
}

test "of two habits, the costlier one is the target, even if the other is more frequent" {
  attempt = Attempt {
    ..attempt_by(none, 1),
    findings: [
      Finding { habit: :longest, evidence: Evidence { chances: 4, followed: 4, cents: 300 } },
      Finding { habit: :keeps_rot, evidence: Evidence { chances: 2, followed: 2, cents: 900 } },
      Finding { habit: :shortest, evidence: Evidence { chances: 4, followed: 1, cents: 2000 } },
    ],
  }

  expect next_target([attempt]) == Habit.keeps_rot

  chosen = Attempt { ..attempt, target: Habit.keeps_rot }
  expect next_target([attempt, chosen]) == Habit.keeps_rot
  expect next_target([attempt, chosen, chosen]) is none
  expect next_target([]) is none
}

test "a habit loses far more on the chosen stem than on an average one" {
  habit = each(Habit.all)
  (list, candidates) = (list_to_try(habit), numbers(1, 40))
  chosen = most_punishing(habit, list, candidates) else panic("no stem was chosen")
  average = candidates.sum(number => habit_score(habit, list, number).marks()) / 40
  expect habit_score(habit, list, chosen).marks() <= average - 15
}

test "no stem is said to punish a habit that the price list makes harmless" {
  var list = copy standard
  for edit limits in list.limits { limits.max_bend = 999 }
  expect most_punishing(:past_bends, list, numbers(1, 10)) is none
}

test "with no stems to choose from, none is chosen" {
  expect most_punishing(:longest, standard, []) is none
}

fn attempt_with(habit: Habit, evidence: Evidence) -> Attempt {
  score = Score { earned: 0, best: 5000 }
  Attempt { number: 1, target: none, score, findings: [Finding { habit, evidence }] }
}

test "a habit is weighed over the last 8 stems, and no more" {
  fell = attempt_with(:longest, Evidence { chances: 2, followed: 2, cents: 300 })
  quiet = attempt_with(:longest, Evidence {})
  expect costliest_habit([fell] + List.filled(7, quiet)) == Habit.longest
  expect costliest_habit([fell] + List.filled(8, quiet)) is none
  expect recent_evidence(List.filled(9, fell), :longest)
    == Evidence { chances: 16, followed: 16, cents: 2400 }
}

test "while a habit lasts, two stems in three are picked to punish it" {
  fell = attempt_with(:longest, Evidence { chances: 2, followed: 2, cents: 300 })
  var attempts = List.filled(1, fell)
  for _ in 0..8 {
    attempts.push(Attempt { ..fell, target: next_target(attempts) })
  }

  expect attempts.map(it => it.target is not none)
    == [false, true, true, false, true, true, false, true, true]
}

test "of two habits that cost the same, the first on the list is the target" {
  evidence = Evidence { chances: 2, followed: 2, cents: 300 }
  attempts = [attempt_with(:keeps_rot, evidence), attempt_with(:shortest, evidence)]
  expect costliest_habit(attempts) == Habit.shortest
}
