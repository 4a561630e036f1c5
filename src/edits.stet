// What one change has done to a table.
import server/store

// Returns the keys of the rows that this change has added, edited or removed.
pub fn changed<K: store.SavedKey + Key, V: Copy + Owned + Equal, By: store.Indexes<K, V>>(
  before: store.Table<K, V, store.InMemory, By>,
  after: store.Table<K, V, store.InMemory, By>,
) -> List<K> {
  claim if after.has_same_origin(before) {
    every key: K { result.has(key) or after.row(key) == before.row(key) }
  }

  var keys = Set<K>()
  _ = after.all_changes(before, (key, _, _) => {
    _ = keys.add(key)
    true
  })

  // A proof learns from `all_changes` only if it's given a test that edits nothing and can't panic.
  if not after.all_changes(before, (key, _, _) => keys.has(key)) {
    panic("each key was just added")
  }

  keys.keys()
}
