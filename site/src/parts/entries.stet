// Suppers as they stand in the diary, under the names of their months.
import locale
import widgets/dialog
import ../pictures/dish_picture { DishPicture }
import ../rules/supper { Supper }
import ../state/kitchen

pub view Entries(suppers: [Supper]) {
  for month, entries in suppers.group_by(supper => supper.day.with_day(1)) key month.day_number() {
    <h2>{locale.date(month, :month_and_year)}</h2>
    <ul class="sheet entries" tabindex="-1">
      for entry in entries { <Entry entry={entry}/> }
    </ul>
  }
}

view Entry(entry: Supper) {
  <li class="entry">
    <time datetime="{entry.day}">
      <small>{locale.date(entry.day, :short_weekday)}</small>" {entry.day.day}"
    </time>
    <DishPicture picture={kitchen.picture_for(entry.dish_id)}/>
    <div class="words">
      <h3>
        if kitchen.recipe_for(entry.dish_id) is none {
          {entry.dish_name}
        } else {
          <a href="/dishes/{entry.dish_id}">{entry.dish_name}</a>
        }
      </h3>
      <p class="outcome" class.went-well={entry.outcome == :well}>
        "{entry.outcome.label}."
        if entry.trouble is some(skill) { " The trouble was {skill.phrase}." }
      </p>
      if not entry.note.is_empty() { <p class="note">{entry.note}</p> }
    </div>
    <div class="row actions">
      <a class="button ghost" aria-label="Change {describe(entry)}" href="/diary/{entry.id}">
        "Change"
      </a>
      <button class="ghost" aria-label="Remove {describe(entry)}" on.click={ask_to_remove(entry)}>
        "Remove"
      </button>
    </div>
  </li>
}

fn describe(entry: Supper) -> Text { "{entry.dish_name} on {locale.date(entry.day)}" }

action ask_to_remove(entry: Supper) {
  skip if running

  is_sure = await dialog.confirm(
    "Remove {describe(entry)}?",
    detail: "Its note will go too, and it will no longer count toward your skills.",
    accept: "Remove it",
    decline: "Keep it",
    is_destructive: true,
  )
  if is_sure { kitchen.remove_supper(entry.id) }
}
