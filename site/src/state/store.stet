// His own diary as the browser keeps it, even while the sample is open. The screens read and change
// it through kitchen.stet.
import browser
import storage
import ../rules/diary { Diary }

internal const diary_key = "diary"

// This area outlasts a crash of the browser.
live slot = storage.slot(diary_key, Diary(), area: :unsent, shows_notice: false)

internal live own_diary = @slot.value
pub live has_save_failed = @slot.has_failed
pub live has_own_plan = not @slot.value.plan.is_empty()

// `router.ask_before_leaving` would also ask at each move between screens, which loses nothing.
task keep_unsaved_changes {
  run while @has_save_failed
  window.on_beforeunload(event => event.prevent_default())
}

// Takes in any save by another tab that this one didn't hear of.
pub fn catch_up() { @slot.read_again() }

internal fn change<R: Owned, E>(make_change: pure fn(edit Diary) -> R fails E) -> R {
  @slot.change(saved => {
    var changed = copy saved
    answer = make_change(edit changed)
    changed.clear_spent_ticks()
    put_in_place(edit saved, changed)
    answer
  })
}

// Every change to his diary passes through here, so that app.stet can claim what none may lose.
fn put_in_place(edit saved: Diary, take changed: Diary) { saved = changed }

// If a change is still unsaved, this saves the diary over whatever is there.
internal fn save_again() {
  if @slot.has_failed { @slot.set(@slot.value) }
}
