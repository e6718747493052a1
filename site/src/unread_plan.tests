// A saved plan that can't be read is owned up to, and its text can still be had.
import json
import test_tabs { BrowserTab, css, open_tab }
import ./examples { Example }
import ./helpers { small_lane }
import ./pages { choose_example, drag, enter, open_with, saved_plan }
import ./plan { Plan }

with test_tabs

fn monday() -> Text { json.encode(Plan(small_lane(1.5, 9), title: "Montag früh")) }

fn expect_to_download(tab: BrowserTab, text: Str) {
  expect tab.has_text(css("body"), "Your saved plan couldn't be read")
  earlier = tab.downloads().size
  tab.click("Download its text")
  expect tab.downloads()[earlier..].map(file => file.text()) == [text]
}

test "a saved plan that's cut short is reported, and can be downloaded after an edit" {
  text = monday().first_bytes(monday().size - 20)
  tab = open_with(text)
  expect tab.value("Name of the plan") == "Side entry"
  drag(tab, 28, 10.5, 29, 10.5)
  expect saved_plan(tab).layout != Example.side_entry.plan().layout
  expect_to_download(tab, text)
}

test "nothing is reported on a first visit, or of a plan that can be read" {
  tab = if each(true, false) { open_tab("/") } else { open_with(monday()) }
  expect not tab.has_text(css("body"), "couldn't be read")
}

test "however a plan is damaged, its text can be had until it's discarded" {
  set_time_limit(120s)
  text = each("", " skis\r\n", monday().replace("550", "551"), "{monday()}\{")
  tab = open_with(text)
  expect_to_download(tab, text)
  tab.reload()
  expect_to_download(tab, text)
  choose_example(tab, :empty)
  expect_to_download(tab, text)
  tab.reload()
  expect_to_download(tab, text)
  expect_to_download(open_tab("/"), text)
}

test "the text outlasts an edit that the browser can't save" {
  tab = open_with("skis")
  tab.set_storage_full(true)
  choose_example(tab, :empty)
  expect_to_download(tab, "skis")
}

test "damage that's done while the page is open leaves the plan on show, and is reported later" {
  tab = open_with(monday())
  tab.store(:local, "plan", "skis")
  expect tab.value("Name of the plan") == "Montag früh"
  if each(true, false) { enter(tab, "Name of the plan", "Monday") }
  tab.reload()
  expect_to_download(tab, "skis")
}

test "a text that's discarded doesn't come back" {
  tab = open_with("skis")
  if each(true, false) { enter(tab, "Name of the plan", "Monday") }
  tab.click("Discard it")
  expect not tab.has_text(css("body"), "couldn't be read")
  enter(tab, "Name of the plan", "Tuesday")
  tab.reload()
  expect not tab.has_text(css("body"), "couldn't be read") and saved_plan(tab).title == "Tuesday"
}
