// The steps that the page's tests share. The page's today is March 1, 2027.
//
// A helper that begins with `open_` opens a new tab. One that begins with `reload_` loads the page
// again, which loses an unsaved change and closes the sample. No other one loads the page.
import json
import test_tabs { BrowserTab, css, open_tab }
import ../book/book
import ../rules/diary { Diary }
import ../rules/examples
import ../rules/recipe { Recipe }
import ../rules/supper { Outcome, Supper }

// A supper from the book, on a day in February.
pub fn cooked(day: Int, dish_id: Str, outcome: Outcome = :well, note: Str = "") -> Supper {
  dish = book.dishes.first_where(it => it.id == dish_id) else panic("that isn't in the book")
  examples.made(day, dish, outcome: outcome, note: note)
}

// This has every part of a supper filled in.
pub const lumpy = Supper {
  ..cooked(2, "macaroni", outcome: :so_so, note: "Lumpy"),
  trouble: :sauce,
}

pub fn open_diary(address: Str, suppers: [Supper], missed_id: Text? = none) -> BrowserTab {
  var written = Diary()

  // They're all written on the latest of their days, so that none was misdated when another was.
  today = suppers.map(it => it.day).max() else examples.march(1)
  for supper in suppers { written.write(supper, today) }
  written.miss(missed_id)
  open_stored(address, json.encode(written))
}

// Opens the page with `text` as the saved diary, whether or not it can be read.
pub fn open_stored(address: Str, text: Str) -> BrowserTab {
  tab = open_tab("/")
  store_diary(tab, text)
  tab.visit(address)
  tab
}

// The page takes this for another tab's save. A tab that's asleep doesn't hear of one.
pub fn store_diary(tab: BrowserTab, text: Str, is_heard: Bool = true) {
  tab.store(:unsent, "diary", text, is_heard: is_heard)
}

pub fn saved(tab: BrowserTab) -> Diary {
  text = tab.stored(:unsent, "diary") else return Diary()
  json.try_decode<Diary>(text) else panic("the saved diary can't be read")
}

pub fn write_down(tab: BrowserTab, dish_name: Str, outcome: Str, note: Str = "") {
  tab.click("Today")
  tab.click("Write down a supper")
  fill_in_supper(tab, dish_name, outcome, note: note)
}

pub fn reload_and_write_down(tab: BrowserTab, dish_name: Str, outcome: Str, note: Str = "") {
  tab.visit("/supper")
  fill_in_supper(tab, dish_name, outcome, note: note)
}

// This begins at the form.
pub fn fill_in_supper(tab: BrowserTab, dish_name: Str, outcome: Str, note: Str = "") {
  tab.type("Or pick from all the dishes", dish_name)
  tab.click(outcome)
  tab.type("A note for next time", note)
  tab.click("Save in the diary")
}

// Leaves the tab on the new card's page.
pub fn reload_and_add_card(tab: BrowserTab, name: Str, method: Str) {
  tab.visit("/dishes/new")
  fill_in_card(tab, name, method)
}

pub fn fill_in_card(tab: BrowserTab, name: Str, method: Str) {
  tab.type("What's the dish called?", name)
  tab.type("What does the card say to do?", method)
  tab.click("Save the card")
}

// He misses shepherd's pie, and has shown boiling and frying.
pub fn open_usual_diary() -> BrowserTab {
  suppers = [cooked(20, "boiled-eggs", note: "Ten minutes is right"), cooked(21, "fried-egg")]
  open_diary("/", suppers, missed_id: "shepherds-pie")
}

// The dishes that Today suggests. Leaves the tab there.
pub fn suggested(tab: BrowserTab) -> List<Text> {
  if tab.address() != "/" { tab.click("Today") }
  tab.texts(css(".best h2, .other h3"))
}

// The dishes that Week has on the plan. Leaves the tab there.
pub fn planned(tab: BrowserTab) -> List<Text> {
  if tab.address() != "/week" { tab.click("Week") }
  tab.texts(css(".planned h3"))
}

// Leaves the tab on Week.
pub fn plan_suppers(tab: BrowserTab, count: Int) {
  tab.click("Week")
  tab.type("How many suppers?", "{count}")
  tab.click("Plan my suppers")
}

pub fn open_plan_of(count: Int) -> BrowserTab {
  tab = open_usual_diary()
  plan_suppers(tab, count)
  tab
}

pub fn swap(tab: BrowserTab, planned_name: Str, dish_name: Str) {
  tab.click("Swap {planned_name}")
  tab.click("Swap for {dish_name}")
}

// This takes boiling away from the usual diary, and leaves the tab on Week.
pub fn remove_first_supper(tab: BrowserTab) {
  tab.click("Diary")
  tab.click("Remove Boiled eggs and toast on Feb 20, 2027")
  tab.click("Remove it")
  tab.click("Week")
}

pub fn diary_text(suppers: [Supper], cards: [Recipe]) -> Text {
  `{"suppers":` + json.encode(suppers) + `,"cards":` + json.encode(cards) + "}"
}

// Returns the file's text.
pub fn save_copy(tab: BrowserTab) -> Text {
  tab.click("Diary")
  tab.click("Save a copy")
  (tab.downloads().last() else panic("nothing was downloaded")).text()
}

// This begins on Diary, and returns the report.
pub fn bring_in(tab: BrowserTab, contents: [u8]) -> Text {
  tab.add_file("copy.json", "application/json", contents)
  tab.type(css("input[type=file]"), "copy.json")
  tab.texts(css(".report"))[0]
}

pub fn reload_and_bring_in(tab: BrowserTab, contents: [u8]) -> Text {
  tab.visit("/diary")
  bring_in(tab, contents)
}

pub fn go_to_recipe(tab: BrowserTab, dish_name: Str) {
  tab.click("Dishes")
  tab.click(css(".tile strong", text: dish_name))
}

// Leaves the tab on the dish's page.
pub fn turn_down(tab: BrowserTab, dish_name: Str) {
  go_to_recipe(tab, dish_name)
  tab.click("Not for me")
}
