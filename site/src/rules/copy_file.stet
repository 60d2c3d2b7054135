// A copy as it's read from a file. Its entries are left as text, to be read one at a time, so that
// a damaged one can't keep the others out.
import json { Json, RawJson }

// Without these two lists, a file isn't a copy. The plan, the ticks and his choice are never
// brought in, so they aren't read at all.
pub data CopyFile is Json {
  suppers: List<RawJson>,
  cards: List<RawJson>,
  missed_id: RawJson? = none,
  behind: RawJson? = none,
  turned_down: RawJson? = none,
}

pub fn readable<T: Json + Owned>(entries: [RawJson]) -> List<T> {
  entries.filter_map(entry => json.try_decode<T>(entry.text()))
}

// A part that's missing, or isn't a list, has no entries.
pub fn entries_of(part: RawJson?) -> List<RawJson> {
  json.try_decode<List<RawJson>>((part else return []).text()) else []
}
