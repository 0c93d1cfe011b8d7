// Taking a length or a class off the price list, and putting it back.
import ./prices { ClassStart, Grade, LogLength, PriceList }
import ./stem { Millimeters }

pub type Part = length(LogLength) | class(Grade, ClassStart)

// `source` is a list that has the part, with all of its prices.
pub data Removal { part: Part, source: PriceList }

pub fn Part.is_on(self, list: PriceList) -> Bool {
  match self {
    :length(length) => list.has_length(length)
    :class(grade, from) => list.has_class(grade, from)
  }
}

pub fn Part.taken_off(self, list: PriceList) -> PriceList {
  match self {
    :length(length) => list.without_length(length)
    :class(grade, from) => list.without_class(grade, from)
  }
}

// A length and a class share a price, which goes with whichever is removed first. The later removal
// remembers it too, so that the two can be put back in either order.
pub fn Removal.new(part: Part, take before: PriceList, pending: [Removal]) -> Removal {
  // However full the list is, no price that it shares with an earlier removal is left out.
  claim every earlier in pending {
    match (part, earlier.part) {
      (:length(length), :class(grade, from)) | (:class(grade, from), :length(length)) =>
        not part.is_on(old before) or has_cell(result.source, grade, from, length)
      else => true
    }
  }

  for earlier in reverse pending { before = earlier.added_to(before) }
  Removal { part, source: before }
}

fn Removal.added_to(self, list: PriceList) -> PriceList {
  match @part {
    :length(length) => list.with_length_from(@source, length)
    :class(grade, from) => list.with_class_from(@source, grade, from)
  }
}

spec fn has_cell(list: PriceList, grade: Grade, class: Millimeters, length: LogLength) -> Bool {
  list.has_class(grade, class) and list.has_length(length)
}

// The part replaces one that has been added again meanwhile. Returns false if there's no room.
pub fn Removal.put_back(self, edit list: PriceList) -> Bool {
  spec before = old list
  claim list.limits == before.limits
  claim result
    == (@part.is_on(before) or match @part {
      :length(_) => before.offers.size < 9
      :class(grade, _) => before.classes(grade).size < 12
    })

  // It regains its price for each class or length that's still on the list.
  claim every grade: Grade {
    every class: Millimeters {
      every length: LogLength {
        is_its_own = @part == :length(length) or (class > 0 and @part == :class(grade, class))
        if result
            and is_its_own
            and has_cell(list, grade, class, length)
            and has_cell(@source, grade, class, length) {
          list.price(grade, length, class) == @source.price(grade, length, class)
        }
      }
    }
  }

  list = @added_to(@part.taken_off(list))
  @part.is_on(list)
}
