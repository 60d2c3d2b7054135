// The warning that a saved diary couldn't be read, with the two things that he can do about it.
import browser
import widgets/dialog
import ../state/calendar
import ../state/damage

pub view DamagedDiary() {
  text = damage.diaries.last() else return

  <div class="alert danger stack" role="alert">
    <p>
      "A diary that was saved here couldn't be read. If you have a copy, go to Diary and bring it "
      "in. Someone may be able to mend the damaged one, so save that too."
    </p>
    if damage.diaries.size > 1 {
      <p>
        "There are {damage.diaries.size} damaged diaries here. These buttons are for the latest, "
        "and once that's forgotten they'll be for the one before."
      </p>
    }
    <div class="row actions">
      <button on.click={Files.download(File([text], "dish-diary-damaged-{calendar.today}.txt"))}>
        "Save the damaged diary"
      </button>
      <button on.click={ask_to_forget(text)}>"Forget it"</button>
    </div>
  </div>
}

action ask_to_forget(text: Text) {
  skip if running

  is_sure = await dialog.confirm(
    "Forget the damaged diary?",
    detail: "It will be gone from this browser for good. What you've written since will stay.",
    accept: "Yes, forget it",
    decline: "Keep it",
    is_destructive: true,
  )
  if is_sure { damage.forget(text) }
}
