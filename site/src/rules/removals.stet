// Taking a length or a class off the price list, and putting it back.
import ./prices { ClassStart, Grade, LogLength, Price, PriceList }
import ./stem { Millimeters }

pub type Part = length(LogLength) | class(Grade, ClassStart)

// The place of one price.
data Cell { grade: Grade, class: Millimeters, length: LogLength }

// The part's own prices. There may be more of them than a list has room for.
pub type Removal { part: Part, prices: Map<Cell, Price> }

fn Cell.is_on(self, list: PriceList) -> Bool {
  list.has_class(@grade, @class) and list.has_length(@length)
}

fn Cell.price_on(self, list: PriceList) -> Price { list.price(@grade, @length, @class) }

fn Cell.set_on(self, list: PriceList, price: Price) -> PriceList {
  require @is_on(list)
  claim result.limits == list.limits
  claim every other: Cell {
    other.is_on(result) == other.is_on(list)
      and (not other.is_on(list)
        or other.price_on(result) == if other == self { price } else { other.price_on(list) })
  }

  list.with_price(@grade, @length, price, class: @class)
}

pub fn Part.is_on(self, list: PriceList) -> Bool {
  match self {
    :length(length) => list.has_length(length)
    :class(grade, from) => list.has_class(grade, from)
  }
}

pub fn Part.taken_off(self, list: PriceList) -> PriceList {
  claim @leaves_the_rest(list, result) and not @is_on(result)
  claim @has_room(result) == (@is_on(list) or @has_room(list))

  match self {
    :length(length) => list.without_length(length)
    :class(grade, from) => list.without_class(grade, from)
  }
}

fn Part.added_to(self, list: PriceList) -> PriceList {
  claim @leaves_the_rest(list, result)
  claim @is_on(result) == (@is_on(list) or @has_room(list))

  match self {
    :length(length) => list.with_length(length)
    :class(grade, from) => list.with_class(grade, from)
  }
}

spec fn Part.owns(self, cell: Cell) -> Bool {
  self == :length(cell.length) or (cell.class > 0 and self == :class(cell.grade, cell.class))
}

spec fn Part.has_room(self, list: PriceList) -> Bool {
  match self {
    :length(_) => list.offers.size < 9
    :class(grade, _) => list.classes(grade).size < 12
  }
}

// Whether two lists are the same, apart from this part and its prices.
spec fn Part.leaves_the_rest(self, before: PriceList, after: PriceList) -> Bool {
  after.limits == before.limits
    and (every cell: Cell {
      if not @owns(cell) {
        cell.is_on(after) == cell.is_on(before)
          and (not cell.is_on(before) or cell.price_on(after) == cell.price_on(before))
      }
    })
}

fn Part.cells_on(self, list: PriceList) -> List<Cell> {
  require @is_on(list)
  claim every cell: Cell { result.has(cell) == (@owns(cell) and cell.is_on(list)) }

  match self {
    :length(length) =>
      Grade.all.flat_map(grade => list.classes(grade).map(class => Cell { grade, class, length }))
    :class(grade, from) => list.offers.map(it => Cell { grade, class: from, length: it.length })
  }
}

fn Part.cell_shared_with(self, other: Part) -> Cell? {
  claim every cell: Cell {
    (result == cell) == (self != other and @owns(cell) and other.owns(cell))
  }

  match (self, other) {
    (:length(length), :class(grade, from)) | (:class(grade, from), :length(length)) => Cell {
      grade,
      class: from,
      length,
    }
    else => none
  }
}

// A length and a class share a price, which goes with whichever is removed first. The later removal
// remembers it too, so that the two can be put back in either order.
pub fn Removal.new(part: Part, before: PriceList, pending: [Removal]) -> Removal {
  require part.is_on(before)
  claim result.part == part

  // All of its prices on the list are set aside.
  claim every cell: Cell {
    if part.owns(cell) and cell.is_on(before) { result.prices.get(cell) == cell.price_on(before) }
  }

  // However full the list is, no price that it shares with an earlier removal is left out.
  claim every earlier in pending {
    if part.cell_shared_with(earlier.part) is some(cell) { result.prices.has(cell) }
  }

  // One that's off the list is taken from the last removal that shares it.
  claim every at, earlier in pending {
    if part.cell_shared_with(earlier.part) is some(cell)
        and not cell.is_on(before)
        and earlier.prices.has(cell)
        and (every later in at + 1..pending.size { pending[later].part != earlier.part }) {
      result.prices.get(cell) == earlier.prices.get(cell)
    }
  }

  var prices = Map.of(part.cells_on(before), cell => (cell, cell.price_on(before)))
  for at, earlier in pending {
    invariant every done, removal in pending[..at] {
      if part.cell_shared_with(removal.part) is some(cell)
          and not cell.is_on(before)
          and removal.prices.has(cell)
          and (every later in done + 1..at { pending[later].part != removal.part }) {
        prices.get(cell) == removal.prices.get(cell)
      }
    }

    if part.cell_shared_with(earlier.part) is some(cell) and not cell.is_on(before) {
      prices[cell] = earlier.price_for(cell, before, removed_since: pending[at + 1..])
    }
  }

  Removal { part, prices }
}

// For a length that was added meanwhile, a class pays its own price for the nearest, or the shorter
// of two. For a class that was added meanwhile, a length gets its price for the class below.
fn Removal.price_for(self, cell: Cell, list: PriceList, removed_since: [Removal] = []) -> Price {
  claim if @prices.has(cell) { @prices.get(cell) == result }

  if @prices.get(cell) is some(price) { return price }
  stand_in = match @part {
    :class(_, _) => @prices.keys().min_by(it => ((it.length - cell.length).abs(), it.length))
    :length(_) => @prices.keys()
      .filter(it => {
        is_there = list.has_class(it.grade, it.class)
          or removed_since.any(later => @part.cell_shared_with(later.part) == it)
        it.grade == cell.grade and it.class < cell.class and is_there
      })
      .max_by(it => it.class)
  }

  // A class that was removed from a list with no lengths has no prices.
  @prices[stand_in else return 0]
}

// The part replaces one that has been added again meanwhile. Returns false if there's no room.
pub fn Removal.put_back(self, edit list: PriceList) -> Bool {
  spec before = old list
  claim result == (@part.is_on(before) or @part.has_room(before))
  claim if result {
    @part.is_on(list) and @part.leaves_the_rest(before, list)
  } else {
    list == before
  }

  // It regains its price for each class or length that's still on the list.
  claim every cell, price in @prices {
    if result and @part.owns(cell) and cell.is_on(list) { cell.price_on(list) == price }
  }

  added = @part.added_to(@part.taken_off(list))
  if not @part.is_on(added) { return false }
  list = @priced(added)
  true
}

// Writes the part's prices on a list that has it.
fn Removal.priced(self, list: PriceList) -> PriceList {
  require @part.is_on(list)
  claim result.limits == list.limits
  claim every cell: Cell {
    cell.is_on(result) == cell.is_on(list)
      and (not cell.is_on(list)
        or cell.price_on(result)
          == if @part.owns(cell) { @price_for(cell, list) } else { cell.price_on(list) })
  }

  cells = @part.cells_on(list)
  var priced = copy list
  for at, cell in cells {
    invariant every other: Cell {
      other.is_on(priced) == other.is_on(list)
        and (not other.is_on(list)
          or other.price_on(priced)
            == if cells[..at].has(other) { @price_for(other, list) } else { other.price_on(list) })
    }

    priced = cell.set_on(priced, @price_for(cell, list))
  }

  priced
}
