// What the trainee's cuts say about her habits, on this stem and over her latest ones.
import ../rules/coach { costliest_habit, findings, recent_evidence, recent_stems }
import ../rules/evidence { Evidence }
import ../rules/habits { Habit }
import ../session
import ./words { euros }

table advice(habit: Habit) -> Str {
  :longest     => "A long log is graded by its worst part. See whether a shorter one keeps a better grade, or leaves room for another."
  :shortest    => "Short logs feel safe. See whether a longer one would carry more wood at as good a price."
  :top_price   => "The best price for this log can spoil the next. Plan two or three logs ahead."
  :past_bends  => "A bend does most harm in the middle of a log, and little near its end. Try to cut close to it."
  :keeps_rot   => "A little rot downgrades a whole log. Trim it off, or keep it inside one short, cheap log."
  :dumps_rot   => "Rotten wood isn't always waste. Check how much rot the cheaper grades allow."
  :drops_class => "A longer log has a thinner end, and all of it is paid at that class's price. See whether a shorter one stays in a better class."
}

fn summary(evidence: Evidence) -> Text {
  if evidence.chances == 0 { return "Not tested yet" }
  traps = evidence.chances.with_noun("trap", "traps")
  if evidence.followed == 0 { return "Avoided {traps}" }
  "Fell for {evidence.followed} of {traps}, losing {euros(evidence.cents)}"
}

pub view HabitList() {
  live worst = costliest_habit(session.drill.attempts)

  <section class="panel habits">
    <header><h2>"Your habits"</h2><small class="muted">"Last {recent_stems} stems"</small></header>
    <ul>
      for habit in Habit.all { <HabitRow habit={habit} is_worst={@worst == habit}/> }
    </ul>
    <small class="muted">
      "A trap is a cut where the habit was sure to lose money. One cut can fit several habits. "
      "Once a habit shows, two stems in three are picked to punish the costliest."
    </small>
  </section>
}

view HabitRow(habit: Habit, is_worst: Bool) {
  live found = recent_evidence(session.drill.attempts, habit)

  <li>
    <div>
      <p>
        <b>{habit.label}</b>
        if is_worst {
          <span class="badge danger">"Costliest"</span>
        } else if @found.shows_habit() {
          <span class="badge warning">"Habit"</span>
        }
      </p>
      if @found.chances > 0 {
        <div class="bar"><div style.width="{@found.followed * 100 / @found.chances}%"></div></div>
      }
      <small class="muted">{summary(@found)}</small>
    </div>
    <button class="small" aria-label="Drill: {habit.label}" on.click={session.serve(habit)}>
      "Drill"
    </button>
  </li>
}

// Advice on the habits that cost her something on the stem that she has just checked.
pub view Lessons() {
  if not session.drill.is_checked { return }

  costly = findings(session.solution, session.cuts).filter(it => it.evidence.followed > 0)

  if costly.is_empty() { return }

  <section class="panel lessons" aria-label="Habits on this stem">
    for finding in costly.sorted_by(it => -it.evidence.cents) {
      <div>
        <h2>{finding.habit.label}</h2>
        <small class="danger">{summary(finding.evidence)}</small>
        <p>{advice(finding.habit)}</p>
      </div>
    }
  </section>
}
