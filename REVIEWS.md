# Reviews

## January 8, 2027, at 9601785

I read the code and the claims, and drove the built page in Chromium. There are two bugs, both in getting his work back from a copy.

### Bugs, worst first

**1. A correction that couldn't be saved is lost, though he does what the warning says.**

- **Input.** His diary has Boiled eggs and toast with the note "Ten minutes", and a card, "Ruth's gravy", with no steps. Storage fills up. He changes the note to "Ten minutes is too long, try eight", and types the card's steps. The warning says "Before you close the page, go to Diary and save a copy." He does. Once there's room he reloads, agrees to leave, and brings the copy in.
- **Right answer.** He gets the note and the steps back, or is told before he leaves that a copy won't restore them. README.md says that he "recovers by saving a copy, reloading and bringing it in", and excepts only a plan or a tick. The warning names no other exception either.
- **What it did.** It said "Added 0 suppers and 0 cards. Kept your own version of 1 supper and 1 card that the copy has differently." His last note is "Ten minutes", and the card has no steps. The new words are only in the file. The same happens to the note in a tab that another has overtaken, where a copy is the only way out.
- **Lost with no word at all** in the same run: changing the dish that he misses from Shepherd's pie to Beef stew, and "Offer it again" on Pancakes for supper.

The owner asked both that a copy only adds and that he recovers by a copy, and here the two clash.

**2. One damaged supper or card can keep a whole copy out.** This is rare, since it takes a file that's been corrupted or edited, as a mended diary has.

- **Input.** Save a copy with two suppers and a card. In the file, change one supper's day to "2027-01-32". Bring it into an empty diary. A supper with no `outcome`, or a card with the skill "grilling", does the same.
- **Right answer.** The other supper and the card come in, and he's told that one damaged supper was left out. README.md says "A copy with something wrong in it is brought in without the damaged cards and suppers", and a card with no skills is treated so.
- **What it did.** It said "That file isn't a copy of a diary, so nothing was changed."

### For the owner to decide

I saw each of these. They follow the rules as written, but could hurt or mislead him.

- **An old copy undoes his later decisions, and doesn't say so.** He misses the salmon, and saves a copy. Later he picks "None for now", and turns the salmon down. When he brings that copy in, the report is "Added 0 suppers and 0 cards", but the salmon is no longer turned down, and leads Today as "the one you've been working toward". Likewise, a copy from before "Offer it again" turns the dish down again, and ends his choice of it.
- **The path can say that there's no other way when there is.** He has shown chopping, frying and boiling, and misses a card that takes browning and making a sauce. He turns down Sausages and beans, and Macaroni and cheese. The path keeps the sausages, since "the other dishes can't get you there". But Pork chop with apples is within reach, and once it has gone well he's "ready to try it". It was passed over because it takes three skills and the card takes two.
- **A wrong tap on the supper form changes the plan for good.** With the salad and the spaghetti planned and lettuce ticked, he writes down the salad by mistake, and corrects it to the spaghetti. The salad and its tick stay gone, and the spaghetti that he ate still heads the plan.
- **His choice can outlast making it.** He picks Buttered spaghetti, and then writes it down for yesterday. It's still first on Today.
- **A fast clock leaves its mark.** With two suppers dated after today, one real good day makes boiling "dependable". A dish whose planned day is after today stays first on Today after he has made it.
- **Week says "There are no more dishes within reach yet"** when there are six, and he has turned them all down.

### Tried, and found right

- 150 random diaries with cards, plans and turned-down dishes. I read back Today, Path, Skills and Week, and compared them with a separate model of reach, last notes, dependable skills, the best path, topping up, and which dishes are on the list.
- Double clicks and double taps, Back from a half-written form, a two-digit year, and the date changing while the page is open.
- Two tabs, full storage with new suppers and ticks, a browser killed just after a save, and a saved diary that's cut short.
- A copy that's empty, cut short or brought in twice. Keeping a photo when offered another, and removing a card and bringing it back.
- Very long names and notes at widths of 320, 390 and 768, where no screen scrolls sideways. The list prints to a PDF in dark ink, even in dark mode.
- 3,650 suppers with 300 cards, where each of the six main screens took under a third of a second.

I didn't try another browser, a real phone or a printer.
