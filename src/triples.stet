// Most things here come in threes, one for each mass or channel.

// Unlike a slice's `map`, this makes an array, so it doesn't allocate.
pub inline fn map<T: Any, R: Owned>(items: [T; 3], f: fn(T) -> R) -> [R; 3] {
  [f(items[0]), f(items[1]), f(items[2])]
}

expect map([1, 2, 3], n => n * 10) == [10, 20, 30]
