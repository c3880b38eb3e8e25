// Reads the page's main figures back, and takes the steps that several page tests share.
import test_tabs { BrowserTab, css, role }

pub fn score(tab: BrowserTab) -> Text { tab.texts(css(".score")).join("") }
pub fn gauges(tab: BrowserTab) -> List<Text> { tab.texts(css(".gauge .used")) }
pub fn complete(tab: BrowserTab) -> List<Text> { tab.texts(css(".repair.complete h4")) }

// What the More menu offers to bring back, if anything.
pub fn offered(tab: BrowserTab) -> List<Text> {
  tab.click("More")
  items = tab.texts(role(:menuitem))
  tab.press("escape")
  items.filter(item => item != "Empty the suitcase" and item != "Start a new order")
}

// What each member has to pay, on the screen Buy and pay, which this leaves open.
pub fn owed(tab: BrowserTab) -> List<Text> {
  tab.click(role(:tab, "Buy and pay"))
  tab.texts(css(".slip :is(h3, .total dd)")).chunks(2).map(slip => slip.join(" "))
}

// Enters a rate in Trip and limits, and tries to save it.
pub fn set_tax(tab: BrowserTab, rate: Str) {
  tab.click("Trip and limits")
  tab.type("Sales tax (%)", rate)
  tab.click("Save")
}
