import ./best { solve }
import ./forest { StemNumber, grow }
import ./plain_habits { follows }
import ./prices { Offer, Price, sawmill, standard }
import ./samples { SampleClass, cone, with_classes, with_kink, with_offer, with_rot }

fn first_cuts(habit: Habit, stem: Stem) -> List<Mark> { habit.next_cuts(stem, standard, 0) }

test "on a sound, straight stem, only the habits about length and price apply" {
  stem = cone(320, 100)
  expect first_cuts(:longest, stem) == [55]
  expect first_cuts(:shortest, stem) == [31]
  expect first_cuts(:top_price, stem) == [49]
  expect first_cuts(each(Habit.past_bends, Habit.keeps_rot, Habit.dumps_rot), stem).is_empty()
}

test "where there's no choice, there's no habit" {
  expect Habit.all.all(habit => first_cuts(habit, cone(320, 35)).is_empty())
  expect first_cuts(:top_price, cone(130, 60)).is_empty()
}

// The logs of 4.3, 4.9 and 5.5 m are bent by 17, 45 and 66 mm, and a sawlog may have 30.
expect first_cuts(:past_bends, with_kink(cone(250, 100), 40, 6)) == [49, 55]
expect first_cuts(:keeps_rot, with_rot(cone(250, 100), 43, 45, 10)) == [43, 49, 55]

fn marks_between(first: Mark, last: Mark, except: [Mark]) -> List<Mark> {
  List.filled_by(last - first + 1, at => Mark(first + at)).filter(mark => not except.has(mark))
}

// A cut at a listed length makes a log that sells, and one at 5.9 m wastes a sound log of 3.1 m.
expect first_cuts(:dumps_rot, with_rot(cone(250, 100), 0, 27, 10))
  == marks_between(28, 58, except: [31, 37, 43, 49, 55])

// With this much rot those logs are spoiled, so they dump it too.
expect first_cuts(:dumps_rot, with_rot(cone(250, 100), 0, 27, 70))
  == marks_between(28, 58, except: [])

// A sound log of 3.1 m fits below rot that begins at 3.2 m, but not below rot at 3.1 m.
expect first_cuts(:dumps_rot, with_rot(cone(250, 100), 31, 37, 10))
  == marks_between(38, 68, except: [43, 49, 55])

expect first_cuts(:dumps_rot, with_rot(cone(250, 100), 32, 37, 10)).is_empty()

expect Habit.longest.cuts(solve(cone(300, 150), standard)).marks == [55, 110, 147]

test "every habit gets to the end of any stem, with any prices" (
  number: StemNumber,
  habit: Habit,
  list: PriceList,
) {
  stem = grow(number)
  expect habit.cuts(solve(stem, list)).fits(stem)
}

test "where a habit leaves a choice, the operator makes the cut that costs least" {
  solution = solve(grow(70), standard)

  // Every length would keep the rot in, at a cost that runs from 15.23 euros for 3.1 m to 27.87.
  expect Habit.keeps_rot.cuts(solution).marks[0] == 31

  // From 10.3 m, two logs run past the bend. The shorter costs 1.52 euros, and the longer 1.56.
  expect Habit.past_bends.cuts(solution).marks == [17, 48, 103, 140, 171]

  // The rot could be dumped anywhere from 1.7 to 4.7 m, and only the first of those is free.
  expect Habit.dumps_rot.cuts(solution).marks == [17, 48, 103, 134, 171]
}

test "the cheapest of a habit's cuts needn't be the shortest" {
  // Any log holds the rot and sells as pulp, and just the one of 4.9 m leaves a sawlog above it.
  solution = solve(with_rot(cone(250, 86), 0, 48, 30), standard)
  expect Habit.keeps_rot.next_cuts(solution.stem, standard, 0) == [31, 37, 43, 49, 55]
  expect Habit.keeps_rot.cuts(solution).marks == [49, 86]
}

type Start = Int where 0 <= it <= 139

test "a habit's cuts are those that a plain description of it allows" (
  number: StemNumber,
  start: Start,
  short_prices: [Price; 4],
  classes: List<SampleClass>,
) {
  stem = grow(number)
  list = with_classes(with_offer(standard, Offer { length: 22, prices: short_prices }), classes)
  for habit in Habit.all {
    for from in [0, start] {
      var allowed = List<Mark>()
      for to in from + 1..=stem.last_mark() {
        if follows(habit, stem, list, from, to) { allowed.push(to) }
      }

      expect habit.next_cuts(stem, list, from) == allowed
    }
  }
}

// With no sound wood above it, there's no end of the rot to aim at.
expect first_cuts(:dumps_rot, with_rot(cone(250, 60), 0, 60, 70)).is_empty()

fn class_droppers(stem: Stem, list: PriceList = sawmill) -> List<Mark> {
  Habit.drops_class.next_cuts(stem, list, 0)
}

// A 4.3 m log is just in the 200 mm class, and the longer ones aren't.
expect class_droppers(cone(243, 60)) == [49, 55]

// Only a 3.1 m log would be in the 200 mm class, and it wouldn't sell as a sawlog.
expect class_droppers(cone(236, 60)).is_empty()

// The shorter logs are in the 320 mm class, which pays less.
expect class_droppers(cone(363, 60)).is_empty()

// The longer logs are rotten, and drop a grade and not a class.
expect class_droppers(with_rot(cone(243, 60), 45, 46, 10)).is_empty()

test "the classes are compared at the log's own length, and not at the shorter one's" {
  expect class_droppers(cone(243, 60), list: sawmill.with_price(:sawlog, 55, 68, class: 200))
    == [49]
  cheap = sawmill.with_price(:sawlog, 37, 57, class: 200).with_price(:sawlog, 43, 59, class: 200)
  expect class_droppers(cone(243, 60), list: cheap) == [49, 55]
  expect class_droppers(cone(243, 60), list: standard.with_price(:sawlog, 37, 200)).is_empty()
}
