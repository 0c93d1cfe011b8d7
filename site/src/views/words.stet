// How measurements and money are written.
import ../rules/division { Piece }

pub fn euros(cents: Int) -> Text { "€{(cents / 100).with_commas()}.{(cents % 100).zero_pad(2)}" }

pub fn meters(marks: Int) -> Text { "{marks / 10}.{marks % 10} m" }

pub fn exact_meters(cm: Int) -> Text { "{cm / 100}.{(cm % 100).zero_pad(2)} m" }

pub fn grade_label(piece: Piece) -> Str { piece.sale?.grade.label else "Waste" }

// The class that gives an element its grade's color, as `--grade`.
pub fn grade_class(piece: Piece) -> HtmlName {
  if piece.sale is some(sale) { "grade-{sale.grade.name}" } else { "grade-waste" }
}

expect (euros(5), euros(123_450)) == ("€0.05", "€1,234.50")
expect (meters(7), exact_meters(1705)) == ("0.7 m", "17.05 m")
