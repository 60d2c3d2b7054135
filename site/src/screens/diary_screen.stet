// Every supper so far, a month at a time.
import locale
import ../parts/entries { Entries }
import ../parts/safekeeping { Safekeeping }
import ../rules/history
import ../state/kitchen
import ./frame { Frame }

const months_at_a_time = 3

view DiaryScreen() at "/diary" in Frame {
  var months_shown = months_at_a_time
  live months = history.newest_first(kitchen.suppers).group_by(supper => supper.day.with_day(1))
  live dish_count = Set.of(kitchen.suppers.map(supper => supper.dish_id)).size

  <title>"Your diary"</title>
  <header>
    <hgroup>
      <h1>"Your diary"</h1>
      if not kitchen.suppers.is_empty() {
        <p>
          "{kitchen.suppers.size.with_noun("supper", "suppers")} so far, from {@dish_count.with_noun("recipe", "recipes")}."
        </p>
      }
    </hgroup>
    <a class="button primary" href="/supper">"Write down a supper"</a>
  </header>
  if kitchen.suppers.is_empty() {
    <p class="sheet empty">"Nothing is written here yet. After supper tonight, say how it went."</p>
  }
  for month in @months.keys().first_items(@months_shown) key month.day_number() {
    <h2>{locale.date(month, :month_and_year)}</h2>
    <Entries suppers={@months.get(month) else []}/>
  }
  if @months.size > @months_shown {
    <p><button on.click={@months_shown += months_at_a_time}>"Show earlier months"</button></p>
  }
  if not kitchen.is_sample { <Safekeeping/> }
}
