// A Shell sort. std's sorts allocate, and `sorted.sort_unstable` doesn't claim to put items in
// order.

// Passes with these strides leave each item near its place.
const strides: [u8; 3] = [109, 23, 5]

pub fn sort_by<T: Plain>(edit items: [T], key: pure fn(T) -> Int) {
  claim is_permutation(items, old items)
  claim every j in 0..items.size {
    every i in 0..j { key(items[i]) <= key(items[j]) }
  }

  for stride in strides { sort_roughly(edit items, max(Int(stride), 1), key) }

  for done in 0..items.size {
    var at = done
    while at > 0 and key(items[at]) < key(items[at - 1]) {
      invariant every j in 0..done + 1 {
        every i in 0..j { j == at or key(items[i]) <= key(items[j]) }
      }

      items.swap(at - 1, at)
      at -= 1
    }
  }
}

fn sort_roughly<T: Plain>(edit items: [T], stride: Int, key: pure fn(T) -> Int) {
  require stride > 0
  claim is_permutation(items, old items)

  for next in stride..items.size {
    var at = next
    while at >= stride and key(items[at]) < key(items[at - stride]) {
      items.swap(at - stride, at)
      at -= stride
    }
  }
}

test "it agrees with std's sort" (numbers: List<i8>) {
  var items = copy numbers
  sort_by(edit items, number => Int(number))
  expect items == numbers.sorted()
}
