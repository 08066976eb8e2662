// A lemma for cutting a sorted list into runs, as items are cut into rows, and rows into rooms.

// Each run has a greater key than those before it, so no key has two runs.
pub proof fn are_in_order<T: Exact, K: Ordered + Exact>(items: [T], key: fn(T) -> K) {
  require every later in 0..items.size {
    every earlier in 0..later { not key(items[later]) < key(items[earlier]) }
  }

  spec runs = items.chunks_by(key)
  claim every run in runs { not key(run[0]) < key(items[0]) }
  claim every later in 0..runs.size {
    every earlier in 0..later { key(runs[earlier][0]) < key(runs[later][0]) }
  }

  decreases items.size

  if items.size > 0 {
    rest = items[runs[0].size..]
    prove identical(runs, [items[..runs[0].size]] + rest.chunks_by(key))
    prove if rest.size > 0 { key(items[0]) < key(rest[0]) }
    are_in_order(rest, key)
  }
}
