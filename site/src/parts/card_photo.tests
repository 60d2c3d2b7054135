import test_tabs { BrowserTab, css, open_tab, role }
import ../screens/visits { add_card, saved }

with test_tabs

const drawing = `<svg xmlns="http://www.w3.org/2000/svg" width="500" height="300"/>`

fn choose_file(tab: BrowserTab, name: Str, content_type: Str) {
  tab.add_file(name, content_type, drawing.bytes)
  tab.type(css("input[type=file]"), name)
}

test "a photo stays with its card, and goes when either is removed" {
  tab = open_tab("/")
  add_card(tab, "Scones", "Bake them")
  stored_as = key_for(saved(tab).cards[0].dish.id)
  choose_file(tab, "letter.txt", "text/plain")
  expect tab.is_visible("That file isn't a photo.") and tab.stored_file(stored_as) is none

  choose_file(tab, "card.svg", "image/svg+xml")
  tab.reload()
  expect tab.is_visible(role(:img, "The handwritten recipe card"))
  expect tab.stored_file(stored_as) is not none

  tab.click(each("Remove the photo", "Remove this card"))
  tab.click("Remove it")
  expect tab.stored_file(stored_as) is none
}
