// Steps that the page tests share. Their figures for the first stem were worked out from its discs
// by a separate calculation, and not by this code.
import test_tabs { BrowserTab, css }

// The stem's length, the logs' length, the waste's length and the value.
pub fn tally(tab: BrowserTab) -> List<Text> { tab.texts(css(".tally dd")) }
