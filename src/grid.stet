// Records which poses the search has visited, in one bit each.
import ./rig { Pose }
import ./units { Point, degree, full_turn }

// A hitch counts as bent to one side if it's past this, and otherwise as straight.
const bent = 10 * degree

// How poses are sorted into cells: by the tractor's position and heading, and by which way each of
// the first few hitches is bent. Each cell has a bit in each of the layers.
pub data Layout { size: Point, square: Int, headings: Int, hitches: Int, layers: Int }

fn Layout.columns(self) -> Int { @size.x / @square + 1 }
fn Layout.rows(self) -> Int { @size.y / @square + 1 }

pub fn Layout.bit_count(self) -> Int {
  @columns() * @rows() * @headings * 3.pow(@hitches) * @layers
}

pub fn Layout.word_count(self) -> Int { @bit_count().ceil_div(64) }

// Returns none if the tractor is off the table. The position is the most significant part, so the
// poses that one move leads to are close together in memory.
pub fn Layout.bit_of(self, pose: Pose, layer: Int) -> Int? {
  require 0 <= layer < @layers

  if not (0 <= pose.at.x <= @size.x and 0 <= pose.at.y <= @size.y) { return none }
  var bit = pose.at.y / @square * @columns() + pose.at.x / @square
  bit = bit * @headings + sector(pose.heading, @headings)
  for hitch in pose.hitches[..@hitches] { bit = bit * 3 + Int(hitch >= -bent) + Int(hitch > bent) }
  bit * @layers + layer
}

// Divides the compass into sectors. The first is centered on 0, so that the commonest headings
// aren't on a boundary.
pub inline fn sector(heading: Int, count: Int) -> Int {
  (heading * count + full_turn / 2).floor_div(full_turn).floor_mod(count)
}

pub type Bits { words: List<u64> }

pub fn Bits.new(word_count: Size) -> Bits {
  claim result.bytes() == 8 * word_count
  claim every bit in 0..64 * word_count { not result.has(bit) }

  Bits { words: List.filled(word_count, u64(0)) }
}

pub fn Bits.bytes(self) -> Int { 8 * @words.size }

pub fn Bits.has(self, bit: Size) -> Bool { (@words[bit / 64] >> (bit % 64)) & 1 == 1 }

pub fn Bits.set(edit self, bit: Size) {
  claim @words.size == old @words.size
  claim every other in 0..64 * @words.size {
    @has(other) == (other == bit or (old self).has(other))
  }

  @words[bit / 64] = with_bit(@words[bit / 64], bit % 64)
}

inline fn with_bit(word: u64, place: Int) -> u64 {
  require 0 <= place < 64
  claim every i in 0..64 {
    ((result >> i) & 1 == 1) == (i == place or (word >> i) & 1 == 1)
  } by bits

  word | (u64(1) << place)
}
