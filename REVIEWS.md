# Reviews

## January 8, 2027, at 9601785

I read the code and the claims, and drove the built page in Chromium. There are two bugs, both in getting his work back from a copy.

### Bugs, worst first

**1. A correction that couldn't be saved is lost, though he does what the warning says.**

- **Input.** His diary has Boiled eggs and toast with the note "Ten minutes", and a card, "Ruth's gravy", with no steps. Storage fills up. He changes the note to "Ten minutes is too long, try eight", and types the card's steps. The warning says "Before you close the page, go to Diary and save a copy." He does. Once there's room he reloads, agrees to leave, and brings the copy in.
- **Right answer.** He gets the note and the steps back, or is told before he leaves that a copy won't restore them. README.md says that he "recovers by saving a copy, reloading and bringing it in", and excepts only a plan or a tick. The warning names no other exception either.
- **What it did.** It said "Added 0 suppers and 0 cards. Kept your own version of 1 supper and 1 card that the copy has differently." His last note is "Ten minutes", and the card has no steps. The new words are only in the file. The same happens to the note in a tab that another has overtaken, where a copy is the only way out.
- **Lost with no word at all** in the same run: changing the dish that he misses from Shepherd's pie to Beef stew, and "Offer it again" on Pancakes for supper.

The owner asked both that a copy only adds and that he recovers by a copy, and here the two clash.

**2. One damaged supper or card can keep a whole copy out.** This is rare, since it takes a file that's been corrupted or edited, as a mended diary has.

- **Input.** Save a copy with two suppers and a card. In the file, change one supper's day to "2027-01-32". Bring it into an empty diary. A supper with no `outcome`, or a card with the skill "grilling", does the same.
- **Right answer.** The other supper and the card come in, and he's told that one damaged supper was left out. README.md says "A copy with something wrong in it is brought in without the damaged cards and suppers", and a card with no skills is treated so.
- **What it did.** It said "That file isn't a copy of a diary, so nothing was changed."

### For the owner to decide

I saw each of these. They follow the rules as written, but could hurt or mislead him.

- **An old copy undoes his later decisions, and doesn't say so.** He misses the salmon, and saves a copy. Later he picks "None for now", and turns the salmon down. When he brings that copy in, the report is "Added 0 suppers and 0 cards", but the salmon is no longer turned down, and leads Today as "the one you've been working toward". Likewise, a copy from before "Offer it again" turns the dish down again, and ends his choice of it.
- **The path can say that there's no other way when there is.** He has shown chopping, frying and boiling, and misses a card that takes browning and making a sauce. He turns down Sausages and beans, and Macaroni and cheese. The path keeps the sausages, since "the other dishes can't get you there". But Pork chop with apples is within reach, and once it has gone well he's "ready to try it". It was passed over because it takes three skills and the card takes two.
- **A wrong tap on the supper form changes the plan for good.** With the salad and the spaghetti planned and lettuce ticked, he writes down the salad by mistake, and corrects it to the spaghetti. The salad and its tick stay gone, and the spaghetti that he ate still heads the plan.
- **His choice can outlast making it.** He picks Buttered spaghetti, and then writes it down for yesterday. It's still first on Today.
- **A fast clock leaves its mark.** With two suppers dated after today, one real good day makes boiling "dependable". A dish whose planned day is after today stays first on Today after he has made it.
- **Week says "There are no more dishes within reach yet"** when there are six, and he has turned them all down.

### Tried, and found right

- 150 random diaries with cards, plans and turned-down dishes. I read back Today, Path, Skills and Week, and compared them with a separate model of reach, last notes, dependable skills, the best path, topping up, and which dishes are on the list.
- Double clicks and double taps, Back from a half-written form, a two-digit year, and the date changing while the page is open.
- Two tabs, full storage with new suppers and ticks, a browser killed just after a save, and a saved diary that's cut short.
- A copy that's empty, cut short or brought in twice. Keeping a photo when offered another, and removing a card and bringing it back.
- Very long names and notes at widths of 320, 390 and 768, where no screen scrolls sideways. The list prints to a PDF in dark ink, even in dark mode.
- 3,650 suppers with 300 cards, where each of the six main screens took under a third of a second.

I didn't try another browser, a real phone or a printer.

## January 8, 2027, a second review, at 74ee558

The code is as it was, so the two bugs above still stand. I drove the built page in Chromium where the first review hadn't: what's in view after each action, the browser's own behavior, odd text, and the guessing of skills. There are two more bugs, and neither loses anything that he has saved.

### Bugs, worst first

**1. When a copy brings in many suppers, he doesn't see that some of it was left out.**

- **Input.** In an empty diary, bring in a copy with 30 suppers, one more that's dated tomorrow, and a card with no skills.
- **Right answer.** He sees what was left out. README.md says "he's told how many were left out", and he needs that to know to keep the file and bring it in again.
- **What it did.** The screen showed "30 suppers so far" and the first few of them, as if all had come in. The report, with "Left out 1 damaged card. Left out 1 supper dated after today", was 3,642 pixels down in a window of 1280 by 800, and 5,146 down at 390 by 800. Nothing pointed to it. It was out of view too when the diary already had 12 suppers.
- **With storage full,** at 390 by 800 and with two suppers of his own, neither the report nor the warning about the failed save was in view. He saw only the restored suppers. The browser did ask before a reload, and after it the 30 were gone.

**2. A card whose name is only a zero-width character makes the page panic.** This is rare, since it takes a stray character, as a paste can leave in a box that looks empty.

- **Input.** In Add a recipe card, put just U+200B in the name, type "Chop it." as the steps, and press Save the card. U+200D and U+2060 do the same.
- **Right answer.** "Give the dish a name.", as for a name of other spaces.
- **What it did.** It panicked with "the form has checked the card", and told him only "Something went wrong." His words stayed in the form, and it saved once he had typed a name.

### For the owner to decide

I saw each of these. They follow the rules as written, but could hurt or mislead him.

- **A wrong guess at a skill outlasts correcting the card.** "Bake at 375 until lightly browned" ticks Browning, which the form calls "A crust on meat". Once that card has gone well, browning is shown, and Sausages and beans doesn't mark it as new. Clearing the tick on the card doesn't undo that, and nor does picking the card again on the supper's form. Nothing tells him that he has to remove the supper and write it again.
- **A missed guess makes a card look easier than it is.** "Chop the onion and mix with the beef and egg. Pack in a baking dish. 350° for 1 hour" ticks only Chopping. If he leaves that, the meatloaf leads an empty diary as "A good place to start", though the oven is new too. The form asks him to check, but he's a beginner.
- **"So-so" never counts for a dish with one skill.** After ten so-so salads, chopping is still "Had a go", and the salad still leads Today as his next step. He could stay there for good if he's modest about his cooking.
- **The warning about a failed save can be out of view.** It's above the window after "Make this instead" at each of three sizes, and after "Not for me" at a phone's size. On Week it stays in view, and it's in view after saving a supper or a card.
- **The shopping list can't be reopened with no signal.** An open page goes on working, but a reload gets the browser's error page. A phone may reload the tab in the shop.
- **A half-typed card isn't kept** if the browser is shut down under it.

### Tried, and found right

- About 8,800 random presses, entries, Backs and reloads, with no panic, and no supper or card lost without a question.
- Back to an older page after another had saved, with and without the browser's page cache. The suppers, the ticks and a copy saved there were all current.
- Storage blocked altogether, a page served without HTTPS, and moving between screens with no network.
- Forgetting a damaged diary and restarting the browser, and a mended copy saved as .txt with a byte order mark and Windows line ends.
- A 12-megapixel photo whose file was then deleted. Replacing a photo with an unreadable one, with no room for it, or pressing Escape or Back at the question: the old one stayed each time.
- Notes with markup, a NUL and half an emoji, a curly apostrophe in a search, malformed addresses, and a date typed key by key.
- Time zones from UTC−11 to UTC+14, with Thai, Persian and British settings.
- Nine screens at eleven sizes from 640 to 1112 wide, where none scrolls sideways. At 280 wide, Today does by 30 pixels.

I didn't try another browser, a real phone, a printer or a screen reader.
