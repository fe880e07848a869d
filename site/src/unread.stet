// A save writes back only what the page could read, and would destroy the rest of a damaged text.
// This keeps a copy of that text.
//
// It has to look at the storage itself. A slot keeps such a copy only of a text that it can't read
// at all, and even then doesn't replace an older copy. Nor does its value tell what's stored, after
// a save that failed or another tab's unreadable one.

// This is only for speed. Nearly every save replaces this tab's last one, which must be whole, and
// reading it to find that out would add a pass over every camp's notes to each move.
var last_saved: Text? = none

// Runs `save`, which replaces the text under `key` and says whether it did. The copy comes second,
// so that it never takes the room that the save needs.
pub fn keep_copy(key: Str, is_whole: fn(Str) -> Bool, save: fn() -> Bool) {
  replaced = Storage.get(:local, key)
  if not save() { return }
  if replaced is some(text) and text != @last_saved and not is_whole(text) {
    _ = Storage.set(:local, "{key}.unread", text)
  }

  @last_saved = Storage.get(:local, key)
}
