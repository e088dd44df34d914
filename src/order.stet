// An insertion sort. `sorted.sort_unstable` is faster, but doesn't claim to put items in order.

pub fn sort_by<T: Plain>(edit items: [T], key: pure fn(T) -> Int) {
  claim is_permutation(items, old items)
  claim every j in 0..items.size {
    every i in 0..j { key(items[i]) <= key(items[j]) }
  }

  for done in 0..items.size {
    invariant is_permutation(items, old items)
    invariant every j in 0..done {
      every i in 0..j { key(items[i]) <= key(items[j]) }
    }

    var at = done
    while at > 0 and key(items[at]) < key(items[at - 1]) {
      invariant 0 <= at <= done and is_permutation(items, old items)
      invariant every j in 0..done + 1 {
        every i in 0..j { j == at or key(items[i]) <= key(items[j]) }
      }

      items.swap(at - 1, at)
      at -= 1
    }
  }
}

test "it agrees with std's sort" (numbers: List<i8>) {
  var items = copy numbers
  sort_by(edit items, number => Int(number))
  expect items == numbers.sorted()
}
