import ./best { solve }
import ./forest { StemNumber, grow }
import ./marking { score }
import ./plain_habits { follows, waste_dumps_rot }
import ./prices { Grade, Limits, Offer, PriceList, sawmill, standard }
import ./samples { Diameter, SampleClass, cone, cuts_at, with_classes, with_offer, with_rot }

test "a habit isn't held against a cut where it was right" {
  // These cuts cost 27.87, nothing and 2.33 euros.
  (solution, cuts) = (solve(grow(70), standard), cuts_at([55, 110, 165]))
  expect examine(solution, cuts, :keeps_rot) == Evidence { chances: 1, followed: 1, cents: 2787 }
  expect examine(solution, cuts, :longest) == Evidence { chances: 1, followed: 1, cents: 233 }
  expect examine(solution, cuts, :shortest).followed == 0
}

test "a sure loss of 20 cents is a trap, and one of 19 isn't" {
  solution = solve(grow(70), standard)
  expect examine(solution, cuts_at([130, 185]), :longest)
    == Evidence { chances: 1, followed: 1, cents: 20 }
  expect solution.cost(114, 145) == 19
  expect examine(solution, cuts_at([114, 145]), :shortest) == Evidence {}
}

test "it's no trap if one of the habit's cuts was right, though she took another" {
  // Dumping the rot at 1.7 m would have cost nothing.
  solution = solve(grow(70), standard)
  expect solution.cost(0, 22) == 928
  expect examine(solution, cuts_at([22]), :dumps_rot) == Evidence {}
}

test "rot that's cut out of the middle of a stem counts as dumped" {
  // The rot runs from 9.3 to 10.5 m. She stops a log at 9.1 m, and wastes the next 1.5 m.
  solution = solve(grow(39), standard)
  expect examine(solution, cuts_at([5, 36, 91, 106, 143]), :dumps_rot)
    == Evidence { chances: 1, followed: 1, cents: 112 }
}

test "it's no trap if slicing the rot off costs nothing, though any single cut would" {
  // The rotten 2 m are so thin that they sell for no cents, and the sound 2 m earn all there is.
  var stem = with_rot(cone(300, 40), 0, 19, 10)
  stem.discs[0].diameter = 50
  sound = Limits { min_thin_end: 0, max_bend: 0, max_rot: 0 }
  list = PriceList {
    limits: [sound, sound, sound, Limits { ..sound, max_rot: 50 }],
    offers: [Offer { length: 20, prices: [90, 0, 0, 1] }],
  }

  (solution, sliced) = (solve(stem, list), cuts_at([10, 20, 40]))
  expect Habit.dumps_rot.next_cuts(stem, list, 0).all(to => solution.cost(0, to) >= 20)
  expect score(solution, sliced).marks() == 100
  expect examine(solution, sliced, :dumps_rot) == Evidence {}
  expect examine(solution, cuts_at([21]), :dumps_rot) == Evidence {}
}

expect not Evidence { chances: 1, followed: 1 }.shows_habit()
expect not Evidence { chances: 4, followed: 2 }.shows_habit()
expect Evidence { chances: 3, followed: 2 }.shows_habit()

type Length = Int where 1 <= it <= 60
type Stroke = listed(u8) | measured(Length)

// Cuts with a mix of listed lengths and others, for as far as the stem goes.
fn cuts_of(strokes: [Stroke], solution: Solution) -> Cuts {
  offers = solution.list.offers
  var cuts = Cuts()
  for stroke in strokes {
    length: Int = match stroke {
      :listed(choice) => offers[choice % offers.size].length
      :measured(marks) => marks
    }

    if cuts.end() + length <= solution.stem.last_mark() { cuts.add(cuts.end() + length) }
  }

  cuts
}

test "slicing offcuts into shorter offcuts changes neither the score nor any evidence" (
  number: StemNumber,
  added: Offer,
  strokes: [Stroke; 6],
  slice: Length,
) {
  list = with_offer(standard, added)
  solution = solve(grow(number), list)
  whole = cuts_of(strokes, solution)
  var sliced = copy whole
  for index, to in whole.marks {
    for from in whole.start_of(index)..to - slice by slice {
      if [to - from, slice, to - from - slice].any(it => list.has_length(it)) { break }
      sliced.add(from + slice)
    }
  }

  expect score(solution, sliced) == score(solution, whole)
  for habit in Habit.all {
    expect examine(solution, sliced, habit) == examine(solution, whole, habit)
  }
}

// Goes through her pieces one by one, and looks ahead from each offcut that begins a run of them.
fn plain_evidence(solution: Solution, cuts: Cuts, habit: Habit) -> Evidence {
  (stem, list) = (solution.stem, solution.list)
  pieces = divide(stem, list, cuts).pieces
  is_offcut = pieces.map(piece => list.offers.all(it => it.length != piece.to - piece.from))
  var chances = 0, followed = 0, cents = 0
  for first, piece in pieces {
    if first > 0 and is_offcut[first - 1] and is_offcut[first] { continue }
    var last = first
    while last + 1 < pieces.size and is_offcut[last] and is_offcut[last + 1] { last += 1 }

    least = least_cost_of_following(solution, habit, piece.from) else continue
    if least < 20 { continue }
    chances += 1
    fell = if last == first {
      follows(habit, stem, list, piece.from, piece.to)
    } else {
      habit == :dumps_rot and waste_dumps_rot(stem, list, piece.from, pieces[last].to)
    }

    if fell {
      followed += 1
      cents += pieces[first..=last].sum(it => solution.cost(it.from, it.to))
    }
  }

  Evidence { chances, followed, cents }
}

fn least_cost_of_following(solution: Solution, habit: Habit, from: Mark) -> Int? {
  (stem, list) = (solution.stem, solution.list)
  var costs = List<Int>(), in_thin_slices = 0
  for to in from + 1..=stem.last_mark() {
    in_thin_slices += solution.cost(to - 1, to)
    if follows(habit, stem, list, from, to) { costs.push(solution.cost(from, to)) }
    if habit == :dumps_rot and waste_dumps_rot(stem, list, from, to) { costs.push(in_thin_slices) }
  }

  costs.min()
}

test "the evidence is what a plain reading of her pieces gives" (
  number: StemNumber,
  added: Offer,
  classes: List<SampleClass>,
  strokes: [Stroke; 5],
) {
  set_time_limit(120s)
  solution = solve(grow(number), with_classes(with_offer(standard, added), classes))
  cuts = cuts_of(strokes, solution)
  for habit in Habit.all {
    expect examine(solution, cuts, habit) == plain_evidence(solution, cuts, habit)
  }
}

test "adding a class changes no score, no evidence and no habit's cuts" (
  number: StemNumber,
  classes: List<SampleClass>,
  added: [(Grade, Diameter); 4],
  strokes: [Stroke; 5],
) {
  set_time_limit(120s)
  var list = with_classes(sawmill, classes)
  before = solve(grow(number), list)
  for (grade, from) in added { _ = list.add_class(grade, from) }
  (after, cuts) = (solve(grow(number), list), cuts_of(strokes, before))
  expect score(after, cuts) == score(before, cuts)
  for habit in Habit.all {
    expect examine(after, cuts, habit) == examine(before, cuts, habit)
    expect habit.cuts(after) == habit.cuts(before)
  }
}
