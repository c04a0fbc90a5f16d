// A Table's own `keys` and `keys_where` claim nothing, so a proof can't tell that they miss no row.
import shared_state { Table }

pub fn keys<K: Key + Copy + Owned, V: Copy + Owned>(table: Table<K, V>) -> List<K> {
  claim every key: K { result.has(key) == table.has(key) }
  claim every later in 0..result.size {
    every earlier in 0..later { result[earlier] != result[later] }
  }

  table.keys()
}
