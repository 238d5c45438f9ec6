// What the store's tables lack.
import server/store

pub fn remove_all<V: Copy + Owned, By: store.Indexes<Text, V>>(
  edit table: store.Table<Text, V, store.InMemory, By>,
  ids: [Text],
) {
  claim every id: Text {
    if ids.has(id) { table.row(id) is none } else { identical(table.row(id), (old table).row(id)) }
  }

  for id in ids { table.remove(id) }
}
