// What the page tests read from the screen.
import test_tabs { BoundingBox, BrowserTab, css }
import ../rules/habits { Habit }

fn only_text(tab: BrowserTab, selector: Str) -> Text {
  [text] = tab.texts(css(selector)) else panic("there isn't just one {selector}")
  text
}

pub fn heading(tab: BrowserTab) -> Text { only_text(tab, ".scene h2") }

pub fn stem_number(tab: BrowserTab) -> Int {
  heading(tab).replace("Spruce no. ", "").to_int() else panic("not a number")
}

// The line under the heading, which says what the stem is for.
pub fn brief(tab: BrowserTab) -> Text { only_text(tab, ".brief") }

// What the page says about a stem's number that it can't read.
pub fn refusal(tab: BrowserTab) -> Text { tab.texts(css(".refusal")).join("") }

// The stem's length, the logs' length, the waste's length and the value.
pub fn tally(tab: BrowserTab) -> List<Text> { tab.texts(css(".tally dd")) }

pub fn her_value(tab: BrowserTab) -> Text { tally(tab)[3] }

pub fn cut_count(tab: BrowserTab) -> Int { tab.count(css(".handle")) }

pub fn expect_uncut(tab: BrowserTab, number: Int, length: Str) {
  expect heading(tab) == "Spruce no. {number}" and tally(tab) == [length, "0.00 m", length, "€0.00"]
  expect cut_count(tab) == 0 and tab.is_disabled("Undo")
}

// Her marks, what she lost, and what she earned.
pub fn verdict(tab: BrowserTab) -> List<Text> { tab.texts(css(".marks, .verdict p *")) }

pub type LogColumn = grade | length | thin_end | bend | rot | value | lost

// One column of the table of pieces, whose last row is the top.
pub fn log_column(tab: BrowserTab, column: LogColumn) -> List<Text> {
  tab.texts(css(".logs td:nth-child({Int(column) + 1})"))
}

// What "Your habits" says of each habit.
pub fn summaries(tab: BrowserTab) -> List<Text> { tab.texts(css(".habits li small")) }

pub fn summary(tab: BrowserTab, habit: Habit) -> Text { summaries(tab)[Int(habit)] }

pub fn unreadable_notices(tab: BrowserTab) -> List<Text> { tab.texts(css(".unreadable")) }

pub fn class_titles(tab: BrowserTab) -> List<Text> { tab.texts(css(".classes .title")) }

pub fn sawlog_row(tab: BrowserTab, class: Str) -> List<Text> {
  tab.texts(css(".classes th"))[1..].map(length => tab.value("Sawlog, {class}: {length}"))
}

// The sawlog table's prices for one length, from the first class to the last.
pub fn sawlog_column(tab: BrowserTab, length: Str) -> List<Text> {
  upper = class_titles(tab)[1..].map(title => "from {title}")
  ([Text("first class")] + upper).map(class => tab.value("Sawlog, {class}: {length}"))
}

pub fn middle_x(box: BoundingBox) -> F64 { box.x + box.width / 2.0 }
