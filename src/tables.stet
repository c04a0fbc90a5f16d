// A Table's own `keys` and `keys_where` claim nothing, so a proof can't tell that they miss no row.
import shared_state { Table }

pub fn keys<K: Key + Copy + Owned, V: Copy + Owned>(table: Table<K, V>) -> List<K> {
  claim every key: K { result.has(key) == table.has(key) }
  claim every later in 0..result.size {
    every earlier in 0..later { result[earlier] != result[later] }
  }

  table.keys()
}

pub fn keys_where<K: Key + Copy + Owned, V: Copy + Owned>(
  table: Table<K, V>,
  matches: fn(K, V) -> Bool,
) -> List<K> {
  claim every key: K {
    result.has(key) == (table.get(key) is some(row) and matches(key, row))
  }

  claim result.all_distinct(key => key)

  all = keys(table)
  var found = List<K>()
  for at, key in all {
    invariant every it: K {
      found.has(it) == (all[..at].has(it) and matches(it, table.at(it)))
    }

    if matches(key, table.at(key)) { found.push(key) }
  }

  found
}
