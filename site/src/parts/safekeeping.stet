// Saving the diary as a file, and bringing one in from a file.
import browser
import json
import locale
import uploads
import ../rules/address { fits_in_address }
import ../rules/card { can_be_card }
import ../rules/copy_file { CopyFile }
import ../rules/diary { Diary }
import ../rules/differences
import ../rules/recipe { find_recipe }
import ../state/calendar
import ../state/kitchen

pub view Safekeeping() {
  var report = ""
  live is_empty = kitchen.suppers.is_empty() and kitchen.current.cards.is_empty()

  // The suppers that a copy adds push the report down the page. `Window.scroll_into_view` would do
  // nothing for a file that was chosen with no press on the page.
  action tell(words: Text) {
    restart if running

    @report = words
    await next_draw()
    document.element("p#report").scroll_into_view(block: :nearest)
  }

  fn save_copy() {
    Files.download(File([json.encode(kitchen.current)], "dish-diary-{calendar.today}.json"))
    tell("Look for the copy in your downloads.")
  }

  action bring_in(file: File) {
    queue if running

    text = await Files.read_text(file)
    if text is some(contents) and json.try_decode<CopyFile>(contents) is some(copied) {
      other = Diary.from_copy(copied)
      before = kitchen.bring_in(other)
      tell(
        added_to(before)
          + kept_from(before, other)
          + left_out_of(copied, other)
          + dishes_since(before)
      )
    } else {
      tell("That file isn't a copy of a diary, so nothing was changed.")
    }
  }

  <aside class="sheet stack actions">
    <h2>"Keep it safe"</h2>
    <p>
      "The diary lives only in this browser, so save a copy now and then. A copy has your suppers "
      "and cards, but not their photos. Bringing one in adds whatever is missing here."
    </p>
    <div class="row">
      // He would take an empty copy for a copy of the damaged diary.
      if kitchen.damaged.is_empty() or not @is_empty {
        <button on.click={save_copy()}>"Save a copy"</button>
      }
      <uploads.FileButton
        accept=".json"
        multiple={false}
        on.files={for file in value { bring_in(file) }}
      >
        "Bring in a copy"
      </uploads.FileButton>
      <p class="report" id="report" role="status">{@report}</p>
    </div>
  </aside>
}

fn added_to(before: Diary) -> Text {
  suppers = (kitchen.suppers.size - before.suppers.size).with_noun("supper", "suppers")
  cards = (kitchen.current.cards.size - before.cards.size).with_noun("card", "cards")
  "Added {suppers} and {cards}."
}

fn kept_from(before: Diary, other: Diary) -> Text {
  suppers = differences.count_suppers(before, other)
  cards = differences.count_cards(before, other)
  if suppers == 0 and cards == 0 { return "" }
  counts = "{suppers.with_noun("supper", "suppers")} and {cards.with_noun("card", "cards")}"
  " Kept your own version of {counts} that the copy has differently."
}

// `other` is what could be read of the file.
fn left_out_of(file: CopyFile, other: Diary) -> Text {
  var words = ""
  unfit = file.cards.size - other.cards.count(it => can_be_card(it.dish))
  if unfit > 0 {
    words.add(" Left out {unfit.with_noun("damaged card", "damaged cards")}.")
  }

  damaged = file.suppers.size - other.suppers.count(it => fits_in_address(it.id))
  if damaged > 0 {
    words.add(" Left out {damaged.with_noun("damaged supper", "damaged suppers")}.")
  }

  early = other.suppers.count(it => fits_in_address(it.id) and it.day > calendar.today)
  if early > 0 {
    words.add(" Left out {early.with_noun("supper", "suppers")} dated after today,")
    words.add(" which is {locale.date(calendar.today, :long)} by this device's clock.")
  }

  words
}

// A copy may miss or turn down a card that isn't here, so this goes by the dishes that are listed.
fn dishes_since(before: Diary) -> Text {
  var words = ""
  had_goal = before.missed_id is some(id) and find_recipe(before.recipes(), id) is not none
  if not had_goal and kitchen.goal is some(goal) {
    words.add(" The dish you miss is now {goal.name}.")
  }

  count =
    kitchen.dishes.count(it => kitchen.is_turned_down(it.id) and not before.turned_down.has(it.id))
  if count > 0 {
    words.add(" Turned down {count.with_noun("dish", "dishes")}.")
  }

  words
}
