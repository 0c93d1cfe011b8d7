// The two lists that come with the page. They're made up for the drill.
part of prices

pub const standard = PriceList {
  limits: [
    Limits { min_thin_end: 260, max_bend: 15, max_rot: 0 },
    Limits { min_thin_end: 170, max_bend: 30, max_rot: 0 },
    Limits { min_thin_end: 120, max_bend: 50, max_rot: 20 },
    Limits { min_thin_end: 60, max_bend: 120, max_rot: 50 },
  ],
  offers: [
    Offer { length: 31, prices: [135, 0, 54, 34] },
    Offer { length: 37, prices: [0, 78, 56, 34] },
    Offer { length: 43, prices: [0, 84, 58, 34] },
    Offer { length: 49, prices: [140, 88, 0, 34] },
    Offer { length: 55, prices: [0, 92, 0, 34] },
  ],
}

pub const sawmill = PriceList {
  limits: standard.limits,
  offers: [
    Offer { length: 31, prices: [135, 0, 54, 34] },
    Offer { length: 37, prices: [0, 60, 56, 34] },
    Offer { length: 43, prices: [0, 64, 58, 34] },
    Offer { length: 49, prices: [140, 66, 0, 34] },
    Offer { length: 55, prices: [0, 68, 0, 34] },
  ],
  upper_classes: [
    [],
    [
      UpperClass { from: 200, prices: [0, 78, 84, 86, 88] },
      UpperClass { from: 240, prices: [0, 98, 106, 104, 102] },
      UpperClass { from: 320, prices: [0, 70, 74, 0, 0] },
    ],
    [],
    [],
  ],
}
