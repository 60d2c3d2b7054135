// One New Dish Diary. Each screen has its own address, and is drawn inside the Frame.
import calls { CallError }
import widgets/dialog
import ./rules/diary { Diary }
import ./screens/card_form
import ./screens/diary_screen
import ./screens/dishes
import ./screens/frame { Frame, NotFound }
import ./screens/path_screen
import ./screens/recipe_screen
import ./screens/skills
import ./screens/supper_form
import ./screens/today

// No screen removes a supper or a card without asking him first.
claim before Diary.remove_supper(_, _) { dialog.confirm returned true }
claim before Diary.remove_card(_, _) { dialog.confirm returned true }

// A photo is in no copy, so none is replaced or erased without asking him either.
claim before Storage.set_file(key, _) {
  dialog.confirm returned true or Storage.get_file(key: key) returned :missing
}

view UnknownAddress(_: CallError) at else in Frame { <NotFound/> }
