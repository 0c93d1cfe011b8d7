import ../samples { sawlog_prices, with_offer }

test "a new length copies the nearest one's prices, or the shorter one's if two are as near" {
  expect standard.with_length(48).offers[3] == Offer { length: 48, prices: [140, 88, 0, 34] }
  expect standard.with_length(34).offers[1] == Offer { length: 34, prices: [135, 0, 54, 34] }
  expect PriceList { ..standard, offers: [] }.with_length(40).offers
    == [Offer { length: 40, prices: [0, 0, 0, 0] }]
}

test "a new length copies the nearest one in every class" {
  expect sawlog_prices(sawmill.with_length(44), 44) == [64, 84, 106, 74]
}

test "a length that's listed already, or a tenth one, changes nothing" {
  expect with_offer(standard, Offer { length: 43, prices: [1, 2, 3, 4] }) == standard
  full = standard.with_length(80).with_length(20).with_length(44).with_length(60)
  expect lengths(full) == [20, 31, 37, 43, 44, 49, 55, 60, 80]
  expect full.with_length(70) == full
}
