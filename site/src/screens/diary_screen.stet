// Every supper so far, newest first.
import ../parts/entries { Entries }
import ../parts/safekeeping { Safekeeping }
import ../rules/history
import ../state/kitchen
import ./frame { Frame }

const suppers_at_a_time = 40

view DiaryScreen() at "/diary" in Frame {
  var count_shown = suppers_at_a_time
  live newest_first = history.newest_first(kitchen.suppers)
  live dish_count = Set.of(kitchen.suppers.map(supper => supper.dish_id)).size

  <title>"Your diary"</title>
  <header>
    <hgroup>
      <h1>"Your diary"</h1>
      if not kitchen.suppers.is_empty() {
        <p>
          "{kitchen.suppers.size.with_noun("supper", "suppers")} so far, from {@dish_count.with_noun("recipe", "recipes")}."
        </p>
      }
    </hgroup>
    <a class="button primary" href="/supper">"Write down a supper"</a>
  </header>
  if kitchen.suppers.is_empty() {
    <p class="sheet empty">"Nothing is written here yet. After supper tonight, say how it went."</p>
  }
  <Entries suppers={@newest_first.first_items(@count_shown)}/>
  if kitchen.suppers.size > @count_shown {
    <p><button on.click={@count_shown += suppers_at_a_time}>"Show earlier suppers"</button></p>
  }
  if not kitchen.is_sample { <Safekeeping/> }
}
