// One New Dish Diary. Each screen has its own address, and is drawn inside the Frame.
import calls { CallError }
import widgets/dialog
import ./rules/diary { Diary }
import ./screens/card_form
import ./screens/diary_screen
import ./screens/dishes
import ./screens/frame { Frame, NotFound }
import ./screens/path_screen
import ./screens/recipe_screen
import ./screens/skills
import ./screens/supper_form
import ./screens/today
import ./screens/week
import ./state/damage
import ./state/kitchen
import ./state/store

// No screen removes a supper or a card without asking him first.
claim before Diary.remove_supper(_, _) { dialog.confirm returned true }
claim before Diary.remove_card(_, _) { dialog.confirm returned true }

// Nor does any change lose one in some other way, as by emptying or replacing the whole diary.
// Unless he has said yes, each supper and card is still there, as it was or as he has corrected it.
claim before store.put_in_place(was, now) {
  dialog.confirm returned true or every supper in was.suppers {
    now.suppers.has(supper)
      or any Diary.write(_, corrected, _) returned _ {
        corrected.id == supper.id and now.suppers.has(corrected)
      }
  }
}

claim before store.put_in_place(was, now) {
  dialog.confirm returned true or every card in was.cards {
    now.cards.has(card)
      or any Diary.save_card(_, corrected) returned _ {
        corrected.dish.id == card.dish.id and now.cards.has(corrected)
      }
  }
}

// No tick outlasts the need that it was made for, to hide one that comes later.
claim before store.put_in_place(_, now) {
  every need in now.ticks { now.is_on_plan(need) }
}

// No change forgets that he turned a dish down, unless he asked for it again or picked it to miss.
claim before store.put_in_place(was, now) {
  every id in was.turned_down {
    now.turned_down.has(id)
      or (now.missed_id == id and any Diary.miss(_, picked) returned _ { picked == id })
      or any Diary.offer_again(_, asked) returned _ { asked == id }
  }
}

// A damaged diary goes only after a yes too, and nothing else can write to the browser's storage.
claim before damage.forget(_) { dialog.confirm returned true }
claim never uses Storage.set except [kitchen.change, damage.forget, Storage.set_file]

// A photo is in no copy, so none is replaced or erased without asking him either.
claim before Storage.set_file(key, _) {
  dialog.confirm returned true or Storage.get_file(key: key) returned :missing
}

view UnknownAddress(_: CallError) at else in Frame { <NotFound/> }
