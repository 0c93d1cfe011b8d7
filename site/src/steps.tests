// Steps that the page tests share. Their figures for the first stem were worked out from its discs
// by a separate calculation, and not by this code.
import test_tabs { BrowserTab, css }

// The stem's length, the logs' length, the waste's length and the value.
pub fn tally(tab: BrowserTab) -> List<Text> { tab.texts(css(".tally dd")) }

// Where a mark of the first stem is in its picture. Its 19.26 m run from 30 to 1160.
pub fn x_of(mark: Int) -> F64 { 30.0 + F64(mark) * 1130.0 / 192.6 }
