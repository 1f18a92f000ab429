const small = Layout {
  size: Point { x: 25, y: 10 },
  square: 10,
  headings: 4,
  hitches: 2,
  layers: 2,
}

fn pose(x: Int, y: Int, heading: Int, first: Int = 0, second: Int = 0) -> Pose {
  hitches = [first * degree, second * degree, 0, 0, 0]
  Pose { at: Point { x, y }, heading: heading * degree, hitches }
}

test "every cell has a bit of its own, and no bit is spare" {
  var bits = List<Int>()
  for (x, y) in [(0, 0), (10, 0), (25, 0), (0, 10), (10, 10), (25, 10)] {
    for heading in [0, 90, 180, 270] {
      for bends in 0..9 {
        sample = pose(x, y, heading, 20 * (bends / 3 - 1), 20 * (bends % 3 - 1))
        for layer in 0..2 { bits.push(small.bit_of(sample, layer) else -1) }
      }
    }
  }

  expect bits.sorted() == List.filled_by(small.bit_count(), bit => bit)
  expect small.word_count() == 7
}

test "nearby poses share a bit, whichever way the heading is written" {
  expect small.bit_of(pose(11, 1, 44, 10), 0) == small.bit_of(pose(19, 9, 720 - 44, -10), 0)
}

test "a pose off the table has no bit" {
  for (x, y) in [(-1, 0), (26, 0), (0, -1), (0, 11)] {
    expect small.bit_of(pose(x, y, 0), 0) is none
  }
}

test "it holds the same numbers as a Set" (numbers: List<u8>) {
  var bits = Bits(4)
  for number in numbers { bits.set(number) }
  for number in 0..256 { expect bits.has(number) == numbers.has(u8(number)) }
}
