import ./prices { standard }
import ./samples { cuts_at }

test "checked cuts can't be changed until she tries again" {
  var drill = Drill()
  drill.check(standard)
  drill.place(cuts_at([17]))
  expect drill.cuts.marks.is_empty()
  drill.try_again()
  drill.place(cuts_at([17]))
  expect drill.cuts.marks == [17]
}

test "a full record drops its oldest stem" {
  var drill = Drill()
  for number in 1..=101 {
    drill.begin(number, none)
    drill.check(PriceList { ..standard, offers: [] })
  }

  expect drill.attempts.size == 100 and drill.attempts[0].number == 2
}

test "cuts that run off the stem are refused" {
  var drill = Drill()
  drill.place(cuts_at([192]))
  drill.place(cuts_at([17, 193]))
  expect drill.cuts.marks == [192]
}

test "a better second go leaves the record as it was" {
  var drill = Drill()
  drill.place(cuts_at([55, 110, 165]))
  drill.check(standard)
  first_go = copy drill.attempts
  expect first_go.map(attempt => attempt.score.lost()) == [3020]
  drill.try_again()
  drill.place(cuts_at([17, 48, 103, 134, 171]))
  drill.check(standard)
  expect drill.attempts == first_go
}

test "a stem that comes up again is recorded only if it wasn't checked before" {
  var drill = Drill()
  drill.check(standard)
  drill.begin(5, none)
  drill.begin(70, none)
  drill.check(standard)
  drill.begin(5, none)
  drill.check(standard)
  expect drill.attempts.map(attempt => attempt.number) == [70, 5]
}
