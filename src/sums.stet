// A lemma for code that adds up a few rows of a table, where its claim adds up all of them.

pub proof fn of_keys<K: Exact + Equal, V: Exact>(keys: [K], rows: [(K, V)], amount: fn(K) -> Int) {
  require every i in 0..keys.size, j in 0..i { keys[i] != keys[j] }
  require every i in 0..rows.size, j in 0..i { rows[i].0 != rows[j].0 }
  require every key in keys {
    any row in rows { row.0 == key }
  }

  require every row in rows { amount(row.0) == 0 or keys.has(row.0) }
  claim keys.sum(amount) == rows.sum(row => amount(row.0))

  (last, _) = rows.last() else return
  if keys.find(last) is some(at) {
    of_keys(keys.without(at), rows[..rows.size - 1], amount)
  } else {
    of_keys(keys, rows[..rows.size - 1], amount)
  }
}
