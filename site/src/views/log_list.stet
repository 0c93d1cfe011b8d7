// A table of the pieces. Once the cuts are checked, it has what each one cost, and the best pieces.
import fields
import extra/data_table { column }
import widgets/tabs
import ../rules/division { Division, Piece }
import ../session
import ./words { class_note, euros, exact_meters, grade_style, grade_label, meters, shortfall }

table Whose | label: Str {
  yours     | "Your logs"
  best      | "The best logs"
}

// `index` is the piece's place in its division. The top comes after them all.
data Line {
  index: Int,
  length: Text,
  thin_end: Text = "",
  bend: Text = "",
  rot: Text = "",
  value: Text,
  lost: Int,
}

pub Line is fields.Fields

pub view LogList() {
  <section class="panel logs">
    if session.drill.is_checked {
      <Comparison/>
    } else if session.cuts.marks.is_empty() {
      <header><h2>"How it works"</h2></header>
      <Instructions/>
    } else {
      <header><h2>"Your logs"</h2></header>
      <Pieces division={session.division} label="Your logs"/>
    }
  </section>
}

view Instructions() {
  <ol>
    <li>
      <b>"Read the stem."</b>
      " A dark core is rot, which may be worth trimming off. The diameter is under the ruler, in millimeters."
    </li>
    <li>
      <b>"Place your cuts."</b>
      " Only the lengths on the price list sell. A cut through a bend leaves two straighter logs. Drag a handle to move a cut."
    </li>
    <li>
      <b>"Check them."</b>
      " You'll see the best division, and what each of your cuts cost. If a habit keeps costing you, you'll get stems that punish it."
    </li>
  </ol>
}

view Comparison() {
  var whose = Whose.yours

  <tabs.Tabs
    id="logs"
    aria-label="Whose logs"
    items={Whose.all}
    selected={@whose}
    on.select={@whose = value}
  >
    view label(choice) { {choice.label} }
  </tabs.Tabs>
  <tabs.Panel id="logs">
    <Pieces
      division={if @whose == :yours { session.division } else { session.best_division }}
      label={@whose.label}
    />
  </tabs.Panel>
  <small class="muted">
    "A piece's loss is what you could no longer earn once it was cut, however well you did the rest."
  </small>
}

view Pieces(division: Division, label: Str) {
  live columns = [
    column("grade", "Grade", has_data: false),
    column("length", "Length", sortable: false, numeric: true),
    column("thin_end", "Thin end", sortable: false, numeric: true),
    column("bend", "Bend", sortable: false, numeric: true),
    column("rot", "Rot", sortable: false, numeric: true),
    column("value", "Value", sortable: false, numeric: true),
    column("lost", "Lost", sortable: false, hidden: not session.drill.is_checked),
  ]
  live table = data_table.table(lines_of(division), line => "{line.index}", @columns)

  <data_table.Table table={@table} label={label} cards={false}>
    view cell(line, field) {
      match field {
        "grade" => <GradeCell piece={division.pieces.get(line.index)}/>
        "lost" => if line.lost > 0 { <b class="danger">{euros(line.lost)}</b> } else { "–" }
        else => "{@table.cell_text(line, field)}"
      }
    }
  </data_table.Table>
  if @table.page_count > 1 { <data_table.Footer table={@table}/> }
}

view GradeCell(piece: Piece?) {
  if piece is some(cut) {
    <span class="grade {grade_style(cut)}">{grade_label(cut)}</span>
    <small class="muted reason">{shortfall(cut, session.price_list)}</small>
    note = class_note(cut, session.price_list)
    if not note.is_empty() { <small class="class-note">{note}</small> }
  } else {
    <span class="grade grade-waste">"Top"</span>
    <small class="muted reason">"Left in the forest"</small>
  }
}

fn lines_of(division: Division) -> List<Line> {
  var lines = List<Line>()
  for index, piece in division.pieces {
    lines.push(Line {
      index,
      length: meters(piece.to - piece.from),
      thin_end: "{piece.quality.thin_end} mm",
      bend: "{piece.quality.bend} mm",
      rot: "{piece.quality.rot}%",
      value: euros(piece.cents()),
      lost: session.solution.cost(piece.from, piece.to),
    })
  }

  lost = session.solution.most_above(division.pieces.last()?.to else 0)
  lines.push(Line {
    index: lines.size,
    length: exact_meters(division.top_cm),
    value: euros(0),
    lost,
  })

  lines
}
