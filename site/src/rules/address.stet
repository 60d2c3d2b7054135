// A supper or a card is opened by a link that has its id, and a copy may hold any id at all.

// A browser would take "." or ".." for a folder, even between slashes.
pub fn fits_in_address(id: Str) -> Bool {
  id != "" and not id.replace("\\", "/").split('/').list().any(part => part == "." or part == "..")
}

expect fits_in_address("f0a8375f-5cc2") and fits_in_address("mother's.pie/2")
expect not fits_in_address("../scones")
