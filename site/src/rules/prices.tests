import ./samples { with_offer }

fn lengths(list: PriceList) -> List<Int> { list.offers.map(offer => offer.length) }

test "a new length copies the nearest one's prices, or the shorter one's if two are as near" {
  expect standard.with_length(48).offers[3] == Offer { length: 48, prices: [140, 88, 0, 34] }
  expect standard.with_length(34).offers[1] == Offer { length: 34, prices: [135, 0, 54, 34] }
  expect PriceList { ..standard, offers: [] }.with_length(40).offers
    == [Offer { length: 40, prices: [0, 0, 0, 0] }]
}

test "a length that's listed already, or a tenth one, changes nothing" {
  expect with_offer(standard, Offer { length: 43, prices: [1, 2, 3, 4] }) == standard
  full = standard.with_length(80).with_length(20).with_length(44).with_length(60)
  expect lengths(full) == [20, 31, 37, 43, 44, 49, 55, 60, 80]
  expect full.with_length(70) == full
}

fn sawlog_prices(list: PriceList, length: Int) -> List<Price> {
  list.classes(:sawlog).map(class => list.price(:sawlog, length, class))
}

test "a log is in the last class that begins at or below its thin end" {
  expect [170, 199, 200, 239, 240, 319, 320, 999].map(it => sawmill.price(:sawlog, 43, it))
    == [64, 64, 84, 84, 106, 106, 74, 74]
}

test "a new length copies the nearest one in every class, and one that's put back is as it was" {
  expect sawlog_prices(sawmill.with_length(44), 44) == [64, 84, 106, 74]
  length = each(sawmill.offers).length
  expect sawmill.without_length(length).with_length_from(sawmill, length) == sawmill
}

test "a class is unused once the minimum has reached the next" {
  (least, used) = each(
    (199, [true, true, true, true]),
    (200, [false, true, true, true]),
    (240, [false, false, true, true]),
    (999, [false, false, false, true]),
  )
  list = sawmill.with_limits(:sawlog, Limits { ..sawmill.limits_of(:sawlog), min_thin_end: least })
  expect list.classes(:sawlog).map(class => list.is_used(:sawlog, class)) == used
}

test "a price for a class that has gone changes no other" {
  expect sawmill.with_price(:sawlog, 43, 1, class: 250) == sawmill
}
