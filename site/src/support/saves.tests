// How the page tests write to the browser's storage, and read it back.
import json
import test_tabs { BrowserTab }
import ../rules/coach { Attempt, Finding }
import ../rules/evidence { Evidence }
import ../rules/habits { Habit }
import ../rules/prices { PriceList }

pub type Slot = drill | prices

// Unless it's heard, the tab misses the write, as a frozen one would.
pub fn store_text(tab: BrowserTab, slot: Slot, text: Str, is_heard: Bool = true) {
  tab.store(:local, slot.name, text, is_heard: is_heard)
}

pub fn saved_text(tab: BrowserTab, slot: Slot) -> Text {
  tab.stored(:local, slot.name) else panic("nothing was saved")
}

// The text that was there, if the page couldn't read it.
pub fn set_aside_text(tab: BrowserTab, slot: Slot) -> Text? {
  tab.stored(:local, "{slot.name}.unread")
}

pub fn store_prices(tab: BrowserTab, list: PriceList, is_heard: Bool = true) {
  store_text(tab, :prices, json.encode(list), is_heard: is_heard)
}

pub fn saved_prices(tab: BrowserTab) -> PriceList {
  json.try_decode<PriceList>(saved_text(tab, :prices)) else panic("not a price list")
}

// Unlike a Drill, this can be in any state, even one that the page has to refuse.
pub data SavedDrill {
  number: Int,
  marks: List<Int> = [],
  target: Habit? = none,
  is_checked: Bool = false,
  has_seen_best: Bool = false,
  attempts: List<Attempt> = [],
}

pub fn store_drill(tab: BrowserTab, drill: SavedDrill, is_heard: Bool = true) {
  store_text(tab, :drill, drill.text(), is_heard: is_heard)
}

// This is spelled out, and not left to the page's own encoder, so that a change of format is
// noticed. A field that has its default is left out.
pub fn SavedDrill.text(self) -> Text {
  var text = """
    \{"number":{@number},"cuts":\{"marks":{json.encode(@marks)}\}{target_field(@target)}
    """
  if @is_checked { text += `,"is_checked":true` }
  if @has_seen_best { text += `,"has_seen_best":true` }
  if not @attempts.is_empty() {
    text += `,"attempts":[` + @attempts.map(attempt_text).join(",") + "]"
  }

  text + "}"
}

fn target_field(target: Habit?) -> Text {
  if target is some(habit) { ",\"target\":\"{habit.name}\"" } else { "" }
}

fn attempt_text(attempt: Attempt) -> Text {
  """
    \{"number":{attempt.number}{target_field(attempt.target)},
    "score":\{"earned":{attempt.score.earned},"best":{attempt.score.best}\},
    "findings":[{attempt.findings.map(finding_text).join(",")}]\}
    """
}

fn finding_text(finding: Finding) -> Text {
  Evidence { chances, followed, cents } = finding.evidence
  """
    \{"habit":"{finding.habit.name}",
    "evidence":\{"chances":{chances},"followed":{followed},"cents":{cents}\}\}
    """
}
