// The first screen: what to cook next, and the way in to writing down a supper.
import icons { Icon }
import locale
import ../parts/path_glance { PathGlance }
import ../parts/suggestions { Suggestions }
import ../parts/tonight { Tonight }
import ../state/calendar
import ../state/kitchen
import ./frame { Frame }

view Today() at "/" in Frame {
  <title>"One New Dish Diary"</title>
  <header>
    <hgroup>
      <h1>
        if kitchen.suppers.is_empty() {
          "Learn to cook, one supper at a time"
        } else {
          "What's for supper?"
        }
      </h1>
      <p>
        if kitchen.suppers.is_empty() {
          "Cook something, say how it went, and the diary will suggest the next small step."
        } else {
          {locale.date(calendar.today, :full)}
        }
      </p>
      if kitchen.suppers.is_empty() {
        <button class="link" on.click={kitchen.open_sample()}>"Look around a sample diary"</button>
      }
    </hgroup>
    <a class="button primary" href="/supper"><Icon name={icons.pen_line}/>"Write down a supper"</a>
  </header>
  <Tonight/>
  <Suggestions/>
  <PathGlance/>
}
