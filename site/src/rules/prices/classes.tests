import ../samples { sawlog_prices }

test "a new class starts with the prices of the one that it splits" {
  var list = copy sawmill
  for from in [185, 999, 241] { expect list.add_class(:sawlog, from) is none }
  expect list.classes(:sawlog) == [first_class, 185, 200, 240, 241, 320, 999]
  expect sawlog_prices(list, 55) == [68, 68, 88, 102, 102, 0, 0]
}

test "a class is refused if it's there, isn't above the minimum, or would be the thirteenth" {
  var list = copy sawmill
  expect list.add_class(:sawlog, 200) == ClassRefusal.already_there
  expect list.add_class(:sawlog, each(1, 170)) == ClassRefusal.not_above_minimum
  expect list == sawmill
  for from in 171..=178 { expect list.add_class(:sawlog, from) is none }
  expect list.add_class(:sawlog, 179) == ClassRefusal.full and list.classes(:sawlog).size == 12
  expect list.add_class(:pulp, 179) is none
}
