// The price list, with a column for each grade. Every figure in it can be changed.
import fields
import extra/data_table
import ../rules/prices { Grade, LogLength, first_class, max_lengths, sawmill, standard }
import ../rules/stem { Millimeters, Percent }
import ../session
import ./class_table { Classes, PriceField, go_to_prices }
import ./removing { RemoveButton }
import ./replacing { LoadButton }
import ./words { meters }

type Meters = Decimal(1)

table Limit | title: Str {
  thin_end  | "Min. thin end, mm"
  bend      | "Max. bend, mm"
  rot       | "Max. rot, %"
}

// A row is for a limit, or else for a length's prices.
data Line { title: Text, limit: Limit? = none, length: Int = 0 }
pub Line is fields.Fields

live list = session.price_list

pub view PriceEditor() {
  live lines = Limit.all.map(limit => Line { title: limit.title, limit })
    + @list.offers.map(offer => Line { title: meters(offer.length), length: offer.length })

  live columns = [data_table.column("title", "Grade", sortable: false)]
    + Grade.all.map(grade => data_table.column(grade.name, grade.label, has_data: false))
  live table = data_table.table(@lines, line => line.title, @columns)

  <section class="panel prices">
    <header>
      <h2>"Price list"</h2>
      <div class="row">
        <LoadButton list={sawmill} message="Sawmill list loaded.">"Sawmill list"</LoadButton>
        <LoadButton list={standard} message="The prices were reset.">"Reset prices"</LoadButton>
      </div>
    </header>
    <data_table.Table table={@table} label="Limits and prices" class="grades" cards={false}>
      view header(_, column) {
        <th scope="col">
          if Grade.from_name(column.field) is some(grade) {
            <span class="grade grade-{grade.name}">{grade.label}</span>
          } else {
            {column.label}
          }
        </th>
      }
      view cell(line, field) {
        if Grade.from_name(field) is some(grade) {
          <Entry line={line} grade={grade}/>
        } else {
          <Title line={line}/>
        }
      }
    </data_table.Table>
    <NewLength/>
    <Classes/>
    <small class="muted">
      "A log sells as the best-paying grade whose limits it keeps, in the last class that begins at or below its thin end. "
      "A blank price isn't bought. "
      "Volume is reckoned from the thin end, with 10 mm of taper a meter."
    </small>
  </section>
}

view Title(line: Line) {
  if line.limit is none {
    <span class="length">
      <span><b>{line.title}</b>" " <span class="muted">"€/m³"</span></span>
      <RemoveButton part={:length(LogLength(line.length))}/>
    </span>
  } else {
    {line.title}
  }
}

view Entry(line: Line, grade: Grade) {
  live label = "{grade.label}: {line.title}"

  if line.limit is some(limit) {
    <LimitEntry grade={grade} limit={limit} label={@label}/>
  } else if @list.classes(grade).size > 1 {
    <PriceRange line={line} grade={grade}/>
  } else {
    <PriceField grade={grade} class={first_class} length={line.length} aria-label={@label}/>
  }
}

view LimitEntry(grade: Grade, limit: Limit, label: Str) {
  live limits = @list.limits_of(grade)

  fn set(figure: Millimeters) { change_limit(grade, limit, figure) }

  // A field accepts just what fits its value's type, so each is given the limit as it's declared.
  match limit {
    :thin_end => <Field label={label} value={@limits.min_thin_end} on.change={set(value)}/>
    :bend => <Field label={label} value={@limits.max_bend} on.change={set(value)}/>
    :rot => <Field label={label} value={@limits.max_rot} on.change={set(value)}/>
  }
}

view Field(label: Str, ...input) {<input inputmode="numeric" aria-label={label} .../>}

fn change_limit(grade: Grade, limit: Limit, figure: Millimeters) {
  session.change_prices(it => {
    var limits = it.limits_of(grade)
    match limit {
      :thin_end => limits.min_thin_end = figure
      :bend => limits.max_bend = figure
      :rot => limits.max_rot = Percent(figure)
    }

    it = it.with_limits(grade, limits)
  })
}

// A grade with several classes has no one price for a length, so this leads to its own table.
view PriceRange(line: Line, grade: Grade) {
  live paid = @list.prices_paid(grade, line.length)
  live range: Text = match (@paid.min(), @paid.max()) {
    (some(least), some(most)) => if least == most { "{least}" } else { "{least}–{most}" }
    else => "–"
  }

  <button
    class="link range"
    aria-label="{grade.label} classes: {line.title}"
    aria-description={@range}
    on.click={go_to_prices(grade, line.length)}
  >
    {@range}
  </button>
}

view NewLength() {
  var typed: Meters? = none
  var problem = ""

  fn add() {
    length = LogLength.of(@typed?.units else 0) else {
      @problem = "Enter a length from 2.0 to 8.0 m."
      return
    }

    if @list.has_length(length) {
      @problem = "{meters(length)} is already on the list."
      return
    }

    session.change_prices(it => it = it.with_length(length))
    @typed = none
  }

  if @list.offers.size < max_lengths {
    <form on.submit={add()}>
      <input
        inputmode="decimal"
        aria-label="New length in meters"
        placeholder="m"
        value={edit @typed}
        on.input={@problem = ""}
      />
      <button class="small">"Add length"</button>
      <small class="danger" role="alert">{@problem}</small>
    </form>
  } else {
    <small class="muted">"The list is full. Remove a length to add another."</small>
  }
}
