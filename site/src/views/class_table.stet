// One grade's prices, with a row for each diameter class and a column for each length.
import fields
import extra/data_table
import widgets/tabs
import ../rules/prices { ClassRefusal, ClassStart, Grade, Price, first_class, max_classes }
import ../rules/stem { Millimeters }
import ../session
import ./removing { RemoveButton }
import ./words { class_label, meters }

data Line { title: Text, class: Millimeters, row: Int }
pub Line is fields.Fields

var shown_grade = Grade.sawlog

live list = session.price_list

fn field_id(class: Int, length: Int) -> HtmlName { "price-{class}-{length}" }

// Shows a grade's table, and goes to a length's price in the first class that a log can reach.
pub fn go_to_prices(grade: Grade, length: Int) {
  @shown_grade = grade
  Window.focus(field_id(@list.class_of(grade, @list.limits_of(grade).min_thin_end), length))
}

pub view Classes() {
  <h3>"Diameter classes " <small class="muted">"€/m³, by thin end and length"</small></h3>
  <tabs.Tabs
    id="classes"
    aria-label="Whose classes"
    items={Grade.all}
    selected={@shown_grade}
    on.select={@shown_grade = value}
  >
    view label(grade) { {grade.label} }
  </tabs.Tabs>
  <tabs.Panel id="classes">
    <ClassTable key={@shown_grade.name} grade={@shown_grade}/>
    <NewClass key={@shown_grade.name} grade={@shown_grade}/>
  </tabs.Panel>
}

view ClassTable(grade: Grade) {
  live classes = @list.classes(grade)
  live lines = List.filled_by(@classes.size, row => Line {
    title: class_label(@list, grade, @classes[row]),
    class: @classes[row],
    row,
  })

  live columns = [data_table.column("title", "From", sortable: false)]
    + @list.offers.map(it => data_table.column("{it.length}", meters(it.length), has_data: false))
  live table = data_table.table(@lines, line => "{line.class}", @columns)

  // The up and down arrows go to the same length in the next class.
  fn go_to_row(row: Int, length: Int) {
    if @classes.get(row) is some(class) { Window.focus(field_id(class, length)) }
  }

  <div class="classes">
    <data_table.Table table={@table} label="{grade.label} prices" class="pin-first" cards={false}>
      view header(_, column) { <th scope="col">{column.label}</th> }
      view cell(line, field) {
        if field.to_int() is some(length) {
          <PriceField
            grade={grade}
            class={line.class}
            length={length}
            id={field_id(line.class, length)}
            aria-label="{grade.label}, {row_name(line)}: {meters(length)}"
            on.keydown.up.prevent={go_to_row(line.row - 1, length)}
            on.keydown.down.prevent={go_to_row(line.row + 1, length)}
          />
        } else {
          <Title grade={grade} line={line}/>
        }
      }
    </data_table.Table>
  </div>
}

// Once the minimum has been raised, the first class may begin where another does.
fn row_name(line: Line) -> Text {
  if line.class == first_class { "first class" } else { "from {line.title}" }
}

view Title(grade: Grade, line: Line) {
  <span class="title">
    <span>
      <b>{line.title}</b>
      if not @list.is_used(grade, line.class) { " " <small class="unused">"Unused"</small> }
    </span>
    if ClassStart.of(line.class) is some(from) { <RemoveButton part={:class(grade, from)}/> }
  </span>
}

pub view PriceField(grade: Grade, class: Millimeters, length: Int, ...input) {
  live paid = @list.price(grade, length, class)
  live price: Price? = if @paid > 0 { @paid } else { none }

  <input
    inputmode="numeric"
    placeholder="–"
    value={@price}
    on.change={session.change_prices(
      it => it = it.with_price(grade, length, value else 0, class: class)
    )}
    ...
  />
}

fn add_class(grade: Grade, from: ClassStart) -> ClassRefusal? {
  session.change_prices(it => it.add_class(grade, from))
}

view NewClass(grade: Grade) {
  var typed = ""
  var problem = ""

  fn add() {
    from = ClassStart.of(@typed.trim().to_int() else 0) else {
      @problem = "Enter a whole number of millimeters, above the grade's minimum and up to 999."
      return
    }

    @problem = match add_class(grade, from) {
      none => ""
      some(:already_there) => "There's already a {from} mm class."
      some(:not_above_minimum) => "A class has to begin above the grade's minimum of {@list.limits_of(grade).min_thin_end} mm."
      some(:full) => "A grade can have only {max_classes} classes. Remove one to add another."
    }

    if @problem.is_empty() { @typed = "" }
  }

  <form on.submit={add()}>
    <input
      inputmode="numeric"
      aria-label="New {grade.name} class, from millimeters"
      placeholder="mm"
      value={edit @typed}
      on.input={@problem = ""}
    />
    <button class="small">"Add class"</button>
    <small class="danger" role="alert">{@problem}</small>
  </form>
}
