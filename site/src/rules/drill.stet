// Where a trainee has got to: the stem in front of her, her cuts on it, and her record so far.
import json { Json }
import ./best { solve }
import ./coach { Attempt, findings }
import ./cuts { Cuts }
import ./forest { StemNumber, grow }
import ./habits { Habit }
import ./marking { score }
import ./prices { PriceList }

// Everyone starts on this stem, since it has rot, a bend and a log of every grade.
const first_stem = 70

// The whole drill is saved at each cut, so the record has to stay small.
pub const max_attempts = 100

pub type Drill {
  pub readonly number: StemNumber,
  pub readonly target: Habit? = none,
  pub readonly cuts: Cuts,
  pub readonly is_checked: Bool = false,
  pub readonly has_seen_best: Bool = false,
  pub readonly attempts: List<Attempt> = [],
} where cuts.fits(grow(number))
  // Only a check changes the record.
  claim every method except [check] { identical(@attempts, old @attempts) }
  // Until another stem is begun, this one stays, and so does the fact that she's seen its answer.
  claim every method except [begin] {
    @number == old @number and @target == old @target and (@has_seen_best or not old @has_seen_best)
  }
  // Nothing but a check shows her the answer, or uses up her first go.
  claim every method except [begin, check] {
    @has_seen_best == old @has_seen_best and (old @is_checked or not @is_checked)
  }
  // No stem gets into the record twice. This isn't asked of a saved drill, which would be lost if
  // an earlier version of the page had let one in.
  claim every method {
    if (old self).has_each_stem_once() { @has_each_stem_once() }
  }

pub Drill is Json

// The second part says that the next check won't repeat one either.
spec fn Drill.has_each_stem_once(self) -> Bool {
  (every later in 0..@attempts.size {
    every earlier in 0..later { @attempts[earlier].number != @attempts[later].number }
  }) and (@has_seen_best or (every attempt in @attempts { attempt.number != @number }))
}

pub fn Drill.new() -> Drill {
  claim result.attempts.is_empty() and not result.has_seen_best

  Drill { number: first_stem, cuts: Cuts() }
}

pub fn Drill.has_unchecked_cuts(self) -> Bool { not @is_checked and not @cuts.marks.is_empty() }

pub fn Drill.place(edit self, cuts: Cuts) {
  claim @is_checked == old @is_checked
  claim @cuts == if @is_checked or not cuts.fits(grow(@number)) { old @cuts } else { cuts }

  // Cuts that she has just changed are unchecked, on any go.
  claim if @cuts != old @cuts { @has_unchecked_cuts() == (@cuts.marks.size > 0) }

  if not @is_checked and cuts.fits(grow(@number)) { @cuts = cuts }
}

// Only the first check of a stem is recorded, since after that she has seen the answer.
pub fn Drill.check(edit self, list: PriceList) {
  claim @is_checked and @has_seen_best and identical(@cuts, old @cuts)
  claim not @has_unchecked_cuts()
  claim if old @has_seen_best { identical(@attempts, old @attempts) }

  // A first check adds just one attempt, and loses no other unless the record is full.
  claim if not old @has_seen_best {
    earlier = old @attempts
    kept = if earlier.size < 100 { earlier[..] } else { earlier[1..] }
    @attempts.size == kept.size + 1 and @attempts[..kept.size] == kept
  }

  // That attempt is of her cuts on this stem, at these prices.
  claim if not old @has_seen_best {
    solution = solve(grow(@number), list)
    @attempts.last() is some(added)
      and added.number == @number
      and added.target == @target
      and added.score == score(solution, @cuts)
      and added.findings == findings(solution, @cuts)
  }

  if not @has_seen_best {
    solution = solve(grow(@number), list)
    @attempts.push(Attempt {
      number: @number,
      target: @target,
      score: score(solution, @cuts),
      findings: findings(solution, @cuts),
    })

    if @attempts.size > max_attempts { _ = @attempts.remove(0) }
  }

  @is_checked = true
  @has_seen_best = true
}

pub fn Drill.try_again(edit self) {
  claim not @is_checked and identical(@cuts, old @cuts)
  claim @has_unchecked_cuts() == (@cuts.marks.size > 0)

  @is_checked = false
}

// A stem that's in the record may be drawn again, or be opened by its number. It's then for
// practice.
pub fn Drill.begin(edit self, number: StemNumber, target: Habit?) {
  claim @number == number and @target == target and @cuts.marks.is_empty() and not @is_checked
  claim @has_seen_best == (any attempt in @attempts { attempt.number == number })

  has_seen_best = @attempts.any(attempt => attempt.number == number)
  self = Drill { number, target, cuts: Cuts(), has_seen_best, attempts: @attempts }
}
