import ./prices { standard }

test "checked cuts can't be changed until she tries again" {
  var drill = Drill()
  drill.check(standard)
  drill.place(Cuts.at([17]))
  expect drill.cuts.marks.is_empty()
  drill.try_again()
  drill.place(Cuts.at([17]))
  expect drill.cuts.marks == [17]
}

test "a full record drops its oldest stem" {
  var drill = Drill()
  for number in 1..=max_attempts + 1 {
    drill.begin(number, none)
    drill.check(PriceList { ..standard, offers: [] })
  }

  expect drill.attempts.size == max_attempts and drill.attempts[0].number == 2
}
