// How measurements and money are written.
import ../rules/division { Piece }
import ../rules/grading { Sale }
import ../rules/prices { Grade, PriceList, first_class }

pub fn euros(cents: Int) -> Text { "€{(cents / 100).with_commas()}.{(cents % 100).zero_pad(2)}" }

pub fn meters(marks: Int) -> Text { "{marks / 10}.{marks % 10} m" }

pub fn exact_meters(cm: Int) -> Text { "{cm / 100}.{(cm % 100).zero_pad(2)} m" }

pub fn grade_label(piece: Piece) -> Str { piece.sale?.grade.label else "Waste" }

// The style that gives an element its grade's color, as `--grade`.
pub fn grade_style(piece: Piece) -> HtmlName {
  if piece.sale is some(sale) { "grade-{sale.grade.name}" } else { "grade-waste" }
}

pub fn class_label(list: PriceList, grade: Grade, class: Int) -> Text {
  "{if class == first_class { list.limits_of(grade).min_thin_end } else { class }} mm"
}

// A log's class and price, and the better class that it missed. It's empty if its grade has just
// one.
pub fn class_note(piece: Piece, list: PriceList) -> Text {
  Sale { grade, price, .. } = piece.sale else return ""
  if list.classes(grade).size == 1 { return "" }
  thin_end = piece.quality.thin_end
  own = "{class_label(list, grade, list.class_of(grade, thin_end))} class, €{price}/m³"
  better = list.better_class(grade, piece.to - piece.from, thin_end) else return own
  "{own} · {better - thin_end} mm short of the {better} mm class"
}

// Says what kept a piece out of the next grade up, preferring one that's bought in its length.
pub fn shortfall(piece: Piece, list: PriceList) -> Text {
  length = piece.to - piece.from
  if not list.has_length(length) { return "{meters(length)} isn't on the price list" }
  rank = if piece.sale is some(sale) { Int(sale.grade) } else { Grade.all.size }
  if rank == 0 { return "" }

  quality = piece.quality
  grade = Grade.all[..rank].last_where(it => not list.prices_paid(it, length).is_empty())
    else Grade.all[rank - 1]
  limits = list.limits_of(grade)
  if quality.thin_end < limits.min_thin_end { return "Too thin for {grade.name}" }
  if quality.rot > limits.max_rot { return "Too much rot for {grade.name}" }
  if quality.bend > limits.max_bend { return "Too bent for {grade.name}" }
  if list.prices_paid(grade, length).is_empty() { return "Not a {grade.name} length" }
  if list.price(grade, length, quality.thin_end) == 0 {
    return "No {grade.name} price at {quality.thin_end} mm"
  }

  "{grade.label} would pay less"
}

expect (euros(5), euros(123_450)) == ("€0.05", "€1,234.50")
expect (meters(7), exact_meters(1705)) == ("0.7 m", "17.05 m")
