// Saving the diary as a file, and bringing one in from a file.
import browser
import json
import locale
import uploads
import ../rules/copying { Report, Tally, read_copy }
import ../state/calendar
import ../state/damage
import ../state/kitchen

pub view Safekeeping() {
  var report = ""
  live is_empty = kitchen.suppers.is_empty() and kitchen.current.cards.is_empty()

  // The suppers that a copy adds push the report down the page. `Window.scroll_into_view` would do
  // nothing for a file that was chosen with no press on the page.
  action tell(words: Text) {
    restart if running

    @report = words
    await next_draw()
    document.element("p#report").scroll_into_view(block: :nearest)
  }

  fn save_copy() {
    Files.download(File([json.encode(kitchen.current)], "dish-diary-{calendar.today}.json"))
    tell("Look for the copy in your downloads.")
  }

  action bring_in(file: File) {
    queue if running

    text = await Files.read_text(file)
    if text is some(contents) and read_copy(contents) is some(copied) {
      tell(describe(kitchen.bring_in(copied)))
    } else {
      tell("That file isn't a copy of a diary, so nothing was changed.")
    }
  }

  <aside class="sheet stack actions">
    <h2>"Keep it safe"</h2>
    <p>
      "The diary lives only in this browser, so save a copy now and then. A copy has your suppers "
      "and cards, but not their photos. Bringing one in adds whatever is missing here."
    </p>
    <div class="row">
      // He would take an empty copy for a copy of the damaged diary.
      if damage.diaries.is_empty() or not @is_empty {
        <button on.click={save_copy()}>"Save a copy"</button>
      }
      <uploads.FileButton
        accept=".json"
        multiple={false}
        on.files={for file in value { bring_in(file) }}
      >
        "Bring in a copy"
      </uploads.FileButton>
      <p class="report" id="report" role="status">{@report}</p>
    </div>
  </aside>
}

fn describe(report: Report) -> Text {
  var sentences: List<Text> = ["Added {in_words(report.added)}."]
  if report.kept.suppers > 0 or report.kept.cards > 0 {
    kept = in_words(report.kept)
    sentences.push("Kept your own version of {kept} that the copy has differently.")
  }

  if report.damaged.cards > 0 {
    sentences.push("Left out {report.damaged.cards.with_noun("damaged card", "damaged cards")}.")
  }

  if report.damaged.suppers > 0 {
    damaged = report.damaged.suppers.with_noun("damaged supper", "damaged suppers")
    sentences.push("Left out {damaged}.")
  }

  if report.early_suppers > 0 {
    early = report.early_suppers.with_noun("supper", "suppers")
    today = locale.date(calendar.today, :long)
    sentences.push("Left out {early} dated after today, which is {today} by this device's clock.")
  }

  if report.newly_missed is some(dish) { sentences.push("The dish you miss is now {dish.name}.") }
  if report.newly_turned_down > 0 {
    sentences.push("Turned down {report.newly_turned_down.with_noun("dish", "dishes")}.")
  }

  sentences.join(" ")
}

fn in_words(tally: Tally) -> Text {
  "{tally.suppers.with_noun("supper", "suppers")} and {tally.cards.with_noun("card", "cards")}"
}
