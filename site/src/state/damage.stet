// The saved diaries that couldn't be read. Each is kept until he says to forget it.
import json
import storage
import ../rules/diary { Diary }
import ./store { diary_key }

// Before the slot saves over text that it can't read, it copies that text here. If this is taken,
// it goes on to "diary.unread.2", and so on.
const set_aside_key = "diary.unread"

// These are oldest first.
pub var diaries = find_damaged()

live other_tabs = storage.watch(diary_key, on.outside_change: look_again())

internal fn look_again() { @diaries = find_damaged() }

// This goes by the text, since another tab may have moved it while he was being asked.
pub fn forget(text: Str) {
  if Storage.get(:unsent, diary_key) == text {
    _ = Storage.set(:unsent, diary_key, none)

    // A slot with an unsaved change would take that for another tab's work, and never save again.
    store.save_again()
  }

  for key in set_aside_keys() {
    if Storage.get(:unsent, key) == text { _ = Storage.set(:unsent, key, none) }
  }

  look_again()
}

fn find_damaged() -> List<Text> {
  set_aside = set_aside_keys().filter_map(key => Storage.get(:unsent, key))
  text = Storage.get(:unsent, diary_key) else return set_aside
  if json.try_decode<Diary>(text) is not none { return set_aside }
  set_aside.filter(it => it != text) + [text]
}

fn set_aside_keys() -> List<Text> {
  keys = Storage.keys(:unsent).filter(key => key.starts_with(set_aside_key))
  keys.sorted_by(key => (key.size, key))
}
