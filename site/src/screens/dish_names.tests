// Short names for the book's dishes, as the screens show them.
pub const eggs = "Boiled eggs and toast"
pub const hash = "Corned beef hash"
pub const mash = "Ham and mashed potatoes"
pub const pie = "Shepherd's pie"
pub const potato = "Baked potato with cheese"
pub const salad = "Ham and cheese salad"
pub const salmon = "Baked salmon and new potatoes"
pub const sandwich = "Grilled cheese sandwich"
pub const soup = "Leek and potato soup"
pub const spaghetti = "Buttered spaghetti"
pub const stew = "Beef stew"
