// Reads back what the page shows and saves, and takes the steps that several page tests share.
import json
import test_tabs { BrowserTab, becomes_true, css, open_tab, role }
import ./rules/order { Order }

pub fn score(tab: BrowserTab) -> Text { tab.texts(css(".score")).join("") }
pub fn gauges(tab: BrowserTab) -> List<Text> { tab.texts(css(".gauge .used")) }
pub fn complete(tab: BrowserTab) -> List<Text> { tab.texts(css(".repair.complete h4")) }

pub fn dialog_warnings(tab: BrowserTab) -> List<Text> { tab.texts(css("dialog .alert.warning")) }

// All that the browser has saved, which includes the kept order.
pub fn saved_text(tab: BrowserTab) -> Text {
  tab.stored(:unsent, "order") else panic("it was saved")
}

pub fn saved_order(tab: BrowserTab) -> Order { json.decode<Order>(saved_text(tab)) }

// What the More menu offers to bring back, if anything.
pub fn kept_in_menu(tab: BrowserTab) -> List<Text> {
  tab.click("More")
  items = tab.texts(role(:menuitem))
  tab.press("escape")
  items.filter(item => item != "Empty the suitcase" and item != "Start a new order")
}

// What each member has to pay, on the screen Buy and pay, which this leaves open.
pub fn owed(tab: BrowserTab) -> List<Text> {
  tab.click(role(:tab, "Buy and pay"))
  tab.texts(css(".slip :is(h3, .total dd)")).chunks(2).map(slip => slip.join(" "))
}

// Enters a rate in Trip and limits, and tries to save it.
pub fn set_tax(tab: BrowserTab, rate: Str) {
  tab.click("Trip and limits")
  tab.type("Sales tax (%)", rate)
  tab.click("Save")
}

// Opens Share, and waits until its link is ready.
pub fn open_share(tab: BrowserTab) {
  tab.click("Share")
  expect becomes_true(5s, () => tab.is_enabled("Copy the link"))
}

pub fn open_file(tab: BrowserTab, text: Str) {
  tab.add_file("order.json", "application/json", text)
  tab.click("Share")
  tab.type(css("input[type=file]"), "order.json")
}

// The text of the file that Share saves.
pub fn file_from(tab: BrowserTab) -> Text {
  open_share(tab)
  tab.click("Save as a file")
  tab.click("Close")
  (tab.downloads().last() else panic("it was saved")).text()
}

pub fn link_from(tab: BrowserTab) -> Text {
  open_share(tab)
  link = "/#{tab.value("Link").cut('#').1 else ""}"
  tab.click("Close")
  link
}

// The link that a member who had this order would send.
pub fn link_for(sent: Order) -> Text {
  sender = open_tab("/", browser: "sender")
  sender.store(:unsent, "order", json.encode(sent))
  link = link_from(sender)
  sender.close()
  link
}

pub fn open_offer(tab: BrowserTab, link: Str) {
  tab.visit(link)
  expect becomes_true(5s, () => tab.is_visible("Keep mine"))
}
