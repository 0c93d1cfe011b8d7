test "a price for a class that has gone changes no other" {
  expect sawmill.with_price(:sawlog, 43, 1, class: 250) == sawmill
}
