// Positions and offsets, in whole millimeters and quarter turns. Nothing is rounded as scans are
// placed, so every laptop gets the same answer.
part proofs/geometry

// Quarter turns about the vertical z axis. One turn takes the x axis to the y axis.
pub type Turns = Int where 0 <= it <= 3

pub type Distance = Int where it >= 0

// How far to look around a pose. An Offset can reach anything that's this near.
pub type Radius = Int where 0 <= it <= i32.max_value()

// Where one scan sits relative to another, along that other scan's own axes. Its parts are narrower
// than a Pose's, so that it would take billions of links to overflow one.
pub data Offset { x: i32 = 0, y: i32 = 0, z: i32 = 0, turns: Turns = 0 }

// Where a scan sits in a frame. The default is the frame's origin.
pub data Pose { x: Int = 0, y: Int = 0, z: Int = 0, turns: Turns = 0 }

// How far apart two poses are. The distance is rounded up, and the turns go the shorter way round.
pub data Miss { distance: Distance, turns: Turns }

spec fn cosine(turns: Turns) -> Int { [1, 0, -1, 0][turns] }
spec fn sine(turns: Turns) -> Int { [0, 1, 0, -1][turns] }

// Whether `to` is exactly where the offset says that it is, as seen from `from`.
pub spec fn fits_exactly(from: Pose, offset: Offset, to: Pose) -> Bool {
  to.x == from.x + offset.x * cosine(from.turns) - offset.y * sine(from.turns)
    and to.y == from.y + offset.x * sine(from.turns) + offset.y * cosine(from.turns)
    and to.z == from.z + offset.z
    and to.turns == (from.turns + offset.turns) % 4
}

pub spec fn are_close_ignoring_turns(a: Pose, b: Pose, limit: Int) -> Bool {
  squared_distance(a, b) <= limit * limit
}

pub spec fn are_close_with_same_turns(a: Pose, b: Pose, limit: Int) -> Bool {
  a.turns == b.turns and are_close_ignoring_turns(a, b, limit)
}

// Whether it's the straight line between two poses, rounded up to a whole millimeter.
pub spec fn is_distance_between(distance: Distance, a: Pose, b: Pose) -> Bool {
  is_root_rounded_up(distance, squared_distance(a, b))
}

// Whether `miss` has the distance between two poses, and the fewest quarter turns, in either
// direction, that take one to the other.
pub spec fn is_miss_between(miss: Miss, a: Pose, b: Pose) -> Bool {
  is_distance_between(miss.distance, a, b)
    and miss.turns <= 2
    and ((a.turns + miss.turns) % 4 == b.turns or (b.turns + miss.turns) % 4 == a.turns)
}

spec fn is_root_rounded_up(root: Int, squared: Int) -> Bool {
  squared <= root * root and (root == 0 or (root - 1) * (root - 1) < squared)
}

spec fn squared_distance(a: Pose, b: Pose) -> Int {
  (a.x - b.x) * (a.x - b.x) + (a.y - b.y) * (a.y - b.y) + (a.z - b.z) * (a.z - b.z)
}

fn rotated(x: Int, y: Int, turns: Turns) -> (Int, Int) {
  match turns {
    0 => (x, y)
    1 => (-y, x)
    2 => (-x, -y)
    3 => (y, -x)
  }
}

// The pose of a scan that was measured from this one.
pub fn Pose.forward(self, offset: Offset) -> Pose {
  claim fits_exactly(self, offset, result)

  (x, y) = rotated(offset.x, offset.y, @turns)
  Pose { x: @x + x, y: @y + y, z: @z + offset.z, turns: (@turns + offset.turns) % 4 }
}

// The pose of the scan that this one was measured from.
pub fn Pose.backward(self, offset: Offset) -> Pose {
  claim fits_exactly(result, offset, self)

  turns = (@turns - offset.turns).floor_mod(4)
  (x, y) = rotated(offset.x, offset.y, turns)
  Pose { x: @x - x, y: @y - y, z: @z - offset.z, turns }
}

// What a perfect measurement from here would say. The other pose has to be near enough for an
// Offset.
pub fn Pose.offset_to(self, other: Pose) -> Offset {
  claim fits_exactly(self, result, other)

  (x, y) = rotated(other.x - @x, other.y - @y, (4 - @turns) % 4)
  Offset { x: i32(x), y: i32(y), z: i32(other.z - @z), turns: (other.turns - @turns).floor_mod(4) }
}

// How far apart two poses are, or none if they agree to within the tolerance.
pub fn miss_beyond(a: Pose, b: Pose, tolerance: Distance) -> Miss? {
  claim (result is none) == are_close_with_same_turns(a, b, tolerance)
  claim if result is some(miss) { is_miss_between(miss, a, b) }

  // Nobody is shown a miss that looks as if it were allowed.
  claim if result is some(miss) { miss.distance > tolerance or miss.turns > 0 }

  squared = squared_gap(a, b)
  turns = (a.turns - b.turns).abs()
  if turns == 0 and squared <= square(tolerance) { return none }
  Miss { distance: root_rounded_up(squared), turns: min(turns, 4 - turns) }
}

// The straight-line distance, rounded up, or none if it's beyond the radius. Turns don't count.
pub fn distance_within(a: Pose, b: Pose, radius: Radius) -> Distance? {
  claim (result is not none) == are_close_ignoring_turns(a, b, radius)
  claim if result is some(distance) { is_distance_between(distance, a, b) and distance <= radius }

  squared = squared_gap(a, b)
  if squared > square(radius) { return none }
  root_rounded_up(squared)
}

fn squared_gap(a: Pose, b: Pose) -> i128 {
  square(a.x - b.x) + square(a.y - b.y) + square(a.z - b.z)
}

fn square(n: Int) -> i128 { i128(n) * n }

// Rounding up keeps a miss of 10.05 mm from being shown as equal to a tolerance of 10 mm.
fn root_rounded_up(squared: i128) -> Distance {
  require squared <= square(Int.max_value())
  claim is_root_rounded_up(result, squared)

  var low = 0, high = Int.max_value()
  while low < high {
    // The root is somewhere from `low` to `high`.
    invariant 0 <= low <= high
      and squared <= high * high
      and (low == 0 or (low - 1) * (low - 1) < squared)

    middle = low + (high - low) / 2
    if square(middle) < squared { low = middle + 1 } else { high = middle }
  }

  low
}

pub proof fn distance_is_the_same_both_ways(a: Pose, b: Pose, out: Distance, back: Distance) {
  claim if is_distance_between(out, a, b) and is_distance_between(back, b, a) { out == back }
}
