// Works out which habit costs a trainee most, and finds a stem on which it's expensive.
import json { Json }
import ./best { Solution, solve }
import ./cuts { Cuts }
import ./division { divide }
import ./evidence { Evidence, examine }
import ./forest { StemNumber, grow }
import ./habits { Habit }
import ./marking { Score, score }
import ./prices { PriceList }

// Only this many of the latest stems are weighed, so a habit that's been broken is forgotten.
pub const recent_stems = 8

pub data Finding is Json { key habit: Habit, evidence: Evidence }

// A first go at a stem. `target` is the habit that the stem was chosen to punish.
pub data Attempt is Json {
  number: StemNumber,
  target: Habit?,
  score: Score,
  findings: List<Finding>,
}

pub fn findings(solution: Solution, cuts: Cuts) -> List<Finding> {
  require cuts.fits(solution.stem)
  claim result.size == Habit.all.size
  claim every index, finding in result {
    finding.habit == Habit.all[index] and finding.evidence == examine(solution, cuts, finding.habit)
  }

  Habit.all.map(habit => Finding { habit, evidence: examine(solution, cuts, habit) })
}

// Adds up one figure for a habit over her last 8 stems. The 8 is README.md's, and not the code's.
spec fn recent_sum(attempts: [Attempt], habit: Habit, figure: fn(Evidence) -> Int) -> Int {
  attempts[max(0, attempts.size - 8)..].sum(attempt => {
    attempt.findings.sum(it => if it.habit == habit { figure(it.evidence) } else { 0 })
  })
}

pub fn recent_evidence(attempts: [Attempt], habit: Habit) -> Evidence {
  claim result.chances == recent_sum(attempts, habit, it => it.chances)
  claim result.followed == recent_sum(attempts, habit, it => it.followed)
  claim result.cents == recent_sum(attempts, habit, it => it.cents)

  var total = Evidence {}
  for attempt in attempts[max(0, attempts.size - recent_stems)..] {
    for finding in attempt.findings {
      if finding.habit == habit { total = total.plus(finding.evidence) }
    }
  }

  total
}

pub fn costliest_habit(attempts: [Attempt]) -> Habit? {
  claim if result is some(worst) { recent_evidence(attempts, worst).shows_habit() }
  claim every habit: Habit {
    found = recent_evidence(attempts, habit)
    if found.shows_habit() {
      result is some(worst) and found.cents <= recent_evidence(attempts, worst).cents
    }
  }

  shown = Habit.all.filter(habit => recent_evidence(attempts, habit).shows_habit())
  shown.max_by(habit => recent_evidence(attempts, habit).cents)
}

// After two chosen stems comes an ordinary one, or she might just learn the opposite habit.
pub fn next_target(attempts: [Attempt]) -> Habit? {
  spec picked = attempts[max(0, attempts.size - 2)..].count(it => it.target is not none)
  claim result == if picked == 2 { none } else { costliest_habit(attempts) }

  if attempts is [.., before, latest] and before.target is not none and latest.target is not none {
    return none
  }

  costliest_habit(attempts)
}

// What the habit alone would score on a stem.
pub fn habit_score(habit: Habit, list: PriceList, number: StemNumber) -> Score {
  spec stem = grow(number)
  claim result.best == solve(stem, list).best_cents()
  claim result.earned == divide(stem, list, habit.cuts(solve(stem, list))).cents()

  solution = solve(grow(number), list)
  score(solution, habit.cuts(solution))
}

// Of these stems, the one where the habit loses the largest share of the value. It's none if the
// habit loses nothing on any of them, as can happen with an unusual price list.
pub fn most_punishing(habit: Habit, list: PriceList, candidates: [StemNumber]) -> StemNumber? {
  // The stem really costs the habit money, and no other that was tried gives it lower marks.
  claim if result is some(chosen) {
    candidates.has(chosen) and habit_score(habit, list, chosen).lost() > 0
  }

  claim if result is some(chosen) {
    every number in candidates {
      habit_score(habit, list, chosen).marks() <= habit_score(habit, list, number).marks()
    }
  }

  // It gives up only if the habit loses nothing on any of them.
  claim if result is none {
    every number in candidates { habit_score(habit, list, number).lost() == 0 }
  }

  worst = try candidates.min_by(number => habit_score(habit, list, number).marks())
  if habit_score(habit, list, worst).lost() > 0 { worst } else { none }
}

pub fn total_score(attempts: [Attempt]) -> Score {
  Score { earned: attempts.sum(it => it.score.earned), best: attempts.sum(it => it.score.best) }
}
