import codec
import test_tabs { BrowserTab, becomes_true, css, open_tab, role }
import ../screens/visits { reload_and_add_card, saved }

with test_tabs

// This is a gray PNG, five pixels by three.
const tiny_png =
  "iVBORw0KGgoAAAANSUhEUgAAAAUAAAADCAAAAAB+XZokAAAADklEQVR42mO4AAIMSCQAbcIMMUupmP0AAAAASUVORK5CYII="

fn choose_file(tab: BrowserTab, name: Str, content_type: Str, contents: [u8]) {
  tab.add_file(name, content_type, contents)
  tab.type(css("input[type=file]"), name)
}

test "a photo stays with its card, and goes when either is removed" {
  tab = open_tab("/")
  reload_and_add_card(tab, "Scones", "Bake them")
  stored_as = key_for(saved(tab).cards[0].dish.id)
  choose_file(tab, "letter.txt", "text/plain", "Dear Walter")
  expect tab.is_visible("That file isn't a photo.") and tab.stored_file(stored_as) is none

  choose_file(tab, "card.png", "image/png", codec.from_base64(tiny_png) else panic("it's base64"))
  tab.reload()
  expect becomes_true(
    5s,
    () => tab.bounding_box(role(:img, "The handwritten recipe card")).height == 3.0,
  )
  expect tab.stored_file(stored_as) is not none

  tab.click(each("Remove the photo", "Remove this card"))
  tab.click("Remove it")
  expect tab.stored_file(stored_as) is none
}

test "he's told if the browser can't show a photo" {
  tab = open_tab("/")
  reload_and_add_card(tab, "Scones", "Bake them")
  choose_file(tab, "card.heic", "image/heic", "not a picture that a browser knows")
  tab.fire_event(css(".photo img"), "error")
  expect tab.has_text(css(".alert"), "can't show")
}

// The button is pressed first, as he would, since a tab that has had no press declines questions.
fn choose_photo(tab: BrowserTab, name: Str) {
  tab.click(if tab.is_visible("Add a photo") { "Add a photo" } else { "Use another photo" })
  choose_file(tab, name, "image/png", codec.from_base64(tiny_png) else panic("it's base64"))
}

fn stored_name(tab: BrowserTab) -> Text? {
  tab.stored_file(key_for(saved(tab).cards[0].dish.id))?.name
}

test "a photo is replaced only once he's sure, even from a tab that hasn't shown it" {
  first = open_tab("/")
  reload_and_add_card(first, "Scones", "Bake them")
  tab = if each(true, false) { first } else { open_tab(first.address()) }
  choose_photo(first, "hers.png")
  choose_photo(tab, "garden.png")
  expect stored_name(tab) == "hers.png"
  expect becomes_true(5s, () => tab.is_visible("Keep it"))
  tab.click("Keep it")
  expect stored_name(tab) == "hers.png"

  choose_photo(tab, "sharper.png")
  expect becomes_true(5s, () => tab.is_visible("Replace it"))
  tab.click("Replace it")
  expect stored_name(tab) == "sharper.png"
}

test "a photo isn't given up for one that the browser can't show" {
  tab = open_tab("/")
  reload_and_add_card(tab, "Scones", "Bake them")
  choose_photo(tab, "hers.png")
  choose_file(tab, "card.heic", "image/heic", "not a picture that a browser knows")
  expect stored_name(tab) == "hers.png"
  expect becomes_true(5s, () => tab.has_text(css("body"), "can't show"))
  expect not tab.is_visible("Replace it")
}

test "he's told that a card's photo goes with it" {
  tab = open_tab("/")
  reload_and_add_card(tab, "Scones", "Bake them")
  choose_photo(tab, "hers.png")
  tab.click("Remove this card")
  expect tab.has_text(css("dialog"), "photo")
}
