import ./best { solve }
import ./prices { standard }

test "every stem is a tree's length, tapers all the way, lies level and is worth cutting" (
  number: StemNumber,
) {
  stem = grow(number)
  expect 1400 < stem.length_cm() < 2300
  expect every mark in 1..stem.discs.size {
    stem.discs[mark].diameter <= stem.discs[mark - 1].diameter
  }

  expect stem.discs[stem.last_mark()] == Disc { diameter: 45 }
  expect solve(stem, standard).best_cents() > 0
}

test "stems come with and without bends and rot" {
  stems = List.filled_by(100, index => grow(index + 1))
  expect 40 < stems.count(stem => stem.discs.any(disc => disc.rot > 0)) < 80
  expect 80 < stems.count(stem => stem.discs.any(disc => disc.offset != 0)) < 100
}

// A saved drill holds only its stem's number. So if this checksum changes, saved cuts would be laid
// on a different stem, or be set aside with the record.
test "every number grows a stem, and the same one that it always has" {
  set_time_limit(120s)
  var checksum: u64 = 0
  for number in 1..=max_number {
    stem = grow(number)
    expect 1400 < stem.length_cm() < 2300
    checksum = checksum *% 31 +% u64(stem.tip_cm)
    for disc in stem.discs {
      checksum = checksum *% 31 +% u64.wrap((disc.offset * 1000 + disc.diameter) * 101 + disc.rot)
    }
  }

  expect checksum == 11_188_616_920_378_423_806
}

test "a number is read back, whatever spaces are around it" (number: StemNumber) {
  space = each("", " ", "  \t", "\u{a0}")
  expect read_number("{space}{number}{space}") == number
}

test "only a whole number from 1 to 999999 is read" {
  expect ["1", "999999", "007"].map(read_number) == [some(1), some(999_999), some(7)]
  wrong = each("", " ", "0", "1000000", "-5", "+5", "12.5", "12.0", "1,000", "1 2", "1e3", "12a")
  expect read_number(wrong) is none

  // This would be 12 if it wrapped around at 64 bits.
  expect read_number("18446744073709551628") is none
}
