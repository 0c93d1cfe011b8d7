import ./best { solve }
import ./forest { StemNumber, grow }
import ./prices { standard }
import ./samples { cone, with_kink, with_rot }

fn first_cuts(habit: Habit, stem: Stem) -> List<Mark> { habit.next_cuts(stem, standard, 0) }

test "on a sound, straight stem, only the habits about length and price apply" {
  stem = cone(320, 100)
  expect first_cuts(:longest, stem) == [55]
  expect first_cuts(:shortest, stem) == [31]
  expect first_cuts(:top_price, stem) == [49]
  expect first_cuts(each(Habit.past_bends, Habit.keeps_rot, Habit.dumps_rot), stem).is_empty()
}

test "where there's no choice, there's no habit" {
  expect Habit.all.all(habit => first_cuts(habit, cone(320, 35)).is_empty())
  expect first_cuts(:top_price, cone(130, 60)).is_empty()
}

// The logs of 4.3, 4.9 and 5.5 m are bent by 17, 45 and 66 mm, and a sawlog may have 30.
expect first_cuts(:past_bends, with_kink(cone(250, 100), 40, 6)) == [49, 55]
expect first_cuts(:keeps_rot, with_rot(cone(250, 100), 43, 45, 10)) == [43, 49, 55]

// A cut at 3.1 m makes a log that sells, so it dumps nothing.
expect first_cuts(:dumps_rot, with_rot(cone(250, 100), 0, 27, 10)) == [28, 29, 30, 32, 33]

expect Habit.longest.cuts(solve(cone(300, 150), standard)).marks == [55, 110, 147]

test "every habit gets to the end of any stem, with any prices" (
  number: StemNumber,
  habit: Habit,
  list: PriceList,
) {
  stem = grow(number)
  expect habit.cuts(solve(stem, list)).fits(stem)
}
