// The trainee's first go at each stem, as it was marked at the time.
import fields
import extra/data_table { Query, column }
import widgets/dialog
import ../rules/coach { Attempt, total_score }
import ../rules/drill { max_attempts }
import ../session
import ./opener { go_to_stem }
import ./words { euros }

const max_bars = 16

data Line { order: Int, stem: Text, picked_for: Text, marks: Int, lost: Int }
pub Line is fields.Fields

live attempts = session.drill.attempts
live lines = List.filled_by(@attempts.size, index => line_for(index, @attempts[index]))

fn line_for(index: Int, attempt: Attempt) -> Line {
  Line {
    order: index + 1,
    stem: "No. {attempt.number}",
    picked_for: attempt.target?.label else "–",
    marks: attempt.score.marks(),
    lost: attempt.score.lost(),
  }
}

action ask_to_start_over() {
  skip if running

  detail = "Your marks and habits will be erased. The price list is kept."
  if await dialog.confirm("Start over?", detail: detail, accept: "Erase", is_destructive: true) {
    session.start_over()
  }
}

pub view Record() {
  live total = total_score(@attempts)

  if @attempts.is_empty() { return }
  <section class="panel record">
    <header>
      <h2>
        if @attempts.size < max_attempts { "Your record" } else { "Your last {max_attempts} stems" }
      </h2>
      <button class="ghost small" on.click={ask_to_start_over()}>"Start over"</button>
    </header>
    <dl class="figures">
      <div><dt>"Stems"</dt><dd>{@attempts.size}</dd></div>
      <div><dt>"With full marks"</dt><dd>{@lines.count(line => line.lost == 0)}</dd></div>
      <div><dt>"Share of the best"</dt><dd>"{@total.marks()}%"</dd></div>
      <div><dt>"Lost in all"</dt><dd>{euros(@total.lost())}</dd></div>
    </dl>
    <Bars/>
    <Attempts/>
  </section>
}

// The table below says all that this does, so screen readers skip it.
view Bars() {
  <div class="bars" aria-hidden="true">
    for line in @lines[max(0, @lines.size - max_bars)..] key line.order {
      <div class.picked={@attempts[line.order - 1].target is not none} style.height="{line.marks}%">
        <span>{line.marks}</span>
      </div>
    }
  </div>
  <small class="muted">
    "Your latest marks, at the prices of the time. Orange stems were picked to punish a habit."
  </small>
}

view Attempts() {
  var query = Query { page_size: 10 }
  live columns = [
    column("order", "#"),
    column("stem", "Stem"),
    column("picked_for", "Picked for"),
    column("marks", "Marks"),
    column("lost", "Loss"),
  ]
  live table = data_table.table(
    @lines,
    line => "{line.order}",
    @columns,
    @query,
    default_sort: "-order",
    on.query: @query = value,
  )

  <data_table.Table table={@table} label="Your stems" cards={false}>
    view cell(line, field) {
      match field {
        "stem" => <button
          class="link"
          on.click={_ = await go_to_stem(@attempts[line.order - 1].number)}
        >
          {line.stem}
        </button>
        "lost" => "{euros(line.lost)}"
        else => "{@table.cell_text(line, field)}"
      }
    }
  </data_table.Table>
  if @lines.size > 10 { <data_table.Footer table={@table}/> }
}
