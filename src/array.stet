// Makes arrays from functions, without touching the heap.

pub inline fn filled_by<T: Plain, n>(item_at: fn(Int) -> T) -> [T; n] {
  var items = [item_at(0); n]
  for i in 1..n { items[i] = item_at(i) }
  items
}

pub inline fn map<T: Plain, U: Plain, n>(items: [T; n], convert: fn(T) -> U) -> [U; n] {
  filled_by(i => convert(items[i]))
}

expect map([1, 2, 3], item => item * 10) == [10, 20, 30]
