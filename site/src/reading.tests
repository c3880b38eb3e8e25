// Reads the page's main figures back, for the page tests.
import test_tabs { BrowserTab, css }

pub fn score(tab: BrowserTab) -> Text { tab.texts(css(".score")).join("") }
pub fn gauges(tab: BrowserTab) -> List<Text> { tab.texts(css(".gauge .used")) }
pub fn complete(tab: BrowserTab) -> List<Text> { tab.texts(css(".repair.complete h4")) }
