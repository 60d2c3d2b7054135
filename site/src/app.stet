// One New Dish Diary. Each screen has its own address, and is drawn inside the Frame.
import calls { CallError }
import ./screens/card_form
import ./screens/diary_screen
import ./screens/dishes
import ./screens/frame { Frame, NotFound }
import ./screens/path_screen
import ./screens/recipe_screen
import ./screens/skills
import ./screens/supper_form
import ./screens/today

view UnknownAddress(_: CallError) at else in Frame { <NotFound/> }
