// A list with room for n items, stored in place, since the library has no heap.
pub type Bounded<T: Plain, n> { slots: [T; n], pub readonly size: Int } where 0 <= size <= n

// `blank` only fills the slots that aren't in use.
pub fn Bounded.new(blank: T) -> Bounded<T, n> { Bounded { slots: [blank; n], size: 0 } }

pub fn Bounded.items(self) -> edit [T] { @slots[..@size] }

pub fn Bounded.clear(edit self) { @size = 0 }

// Says that no slot past the items holds anything but `blank`.
pub spec fn Bounded.is_tidy(self, blank: T) -> Bool {
  every i in @size..n { identical(@slots[i], blank) }
}

// Clears the list, and leaves no trace of its items.
pub fn Bounded.wipe(edit self, blank: T) {
  claim @size == 0
  claim if (old self).is_tidy(blank) { identical(self, Bounded<T, n>.new(blank)) }

  @slots[..@size].fill(blank)
  @size = 0
}

// Keeps at most the first `size` items.
pub fn Bounded.truncate(edit self, size: Size) { @size = min(@size, size) }

// Keeps just the items that pass a test, in their order.
pub fn Bounded.retain(edit self, is_kept: fn(T) -> Bool) {
  var kept = 0
  for index in 0..@size {
    if not is_kept(@slots[index]) { continue }
    @slots[kept] = @slots[index]
    kept += 1
  }

  @size = kept
}

pub fn Bounded.add(edit self, item: T) {
  require @size < n
  claim @size == old @size + 1

  @slots[@size] = item
  @size += 1
}

// Adds an item at the end. Returns false, and changes nothing, if there's no room.
pub fn Bounded.push(edit self, item: T) -> Bool {
  claim result == (old @size < n)
  claim @size == old @size + Int(result)

  if @size == n { return false }
  @add(item)
  true
}

// Moves the items from `index` on to make way. Returns false, and changes nothing, if there's no
// room.
pub fn Bounded.insert(edit self, index: Int, item: T) -> Bool {
  require 0 <= index <= @size

  if @size == n { return false }
  @slots.copy_items(index, index + 1, @size - index)
  @slots[index] = item
  @size += 1
  true
}

test "a full list refuses more, until it's cleared" {
  var list = Bounded<Int, 2>.new(0)
  expect list.push(5) and list.insert(0, 4) and not list.push(6) and not list.insert(1, 6)
  expect list.items() == [4, 5]
  list.retain(item => item > 4)
  expect list.items() == [5]
  list.clear()
  expect list.push(6) and list.items() == [6]
}
