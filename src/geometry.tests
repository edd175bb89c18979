test "an offset follows the axes of the scan that it was measured from" {
  offset = Offset { x: 30, y: 4, z: -5, turns: 1 }
  expect Pose { x: 100 }.forward(offset) == Pose { x: 130, y: 4, z: -5, turns: 1 }
  expect Pose { x: 100, turns: 1 }.forward(offset) == Pose { x: 96, y: 30, z: -5, turns: 2 }
  expect Pose { x: 100, turns: 2 }.forward(offset) == Pose { x: 70, y: -4, z: -5, turns: 3 }
  expect Pose { x: 100, turns: 3 }.forward(offset) == Pose { x: 104, y: -30, z: -5, turns: 0 }
}

test "going backward undoes going forward" (start: Offset, offset: Offset) {
  pose = Pose {}.forward(start)
  expect pose.forward(offset).backward(offset) == pose
  expect pose.backward(offset).forward(offset) == pose
}

test "a miss of exactly the tolerance is allowed" {
  pose = Pose { x: 2, y: -3, z: 6 }
  expect miss_beyond(Pose {}, pose, 7) is none
  expect miss_beyond(Pose {}, pose, 6) == Miss { distance: 7, turns: 0 }
  expect miss_beyond(pose, pose, 0) is none
}

test "a fraction of a millimeter over the tolerance counts, and is rounded up" {
  expect miss_beyond(Pose {}, Pose { x: 10, y: 1 }, 10) == Miss { distance: 11, turns: 0 }
}

test "facing the wrong way exceeds every tolerance" {
  (turns, shown) = each((1, 1), (2, 2), (3, 1))
  expect miss_beyond(Pose {}, Pose { turns }, Int.max_value()) == Miss { distance: 0, turns: shown }
}

test "a distance whose square doesn't fit in 64 bits is still exact" {
  far = Pose { x: 3_000_000_000_000_000, y: 4_000_000_000_000_000, z: 1 }
  expect miss_beyond(Pose {}, far, 0) == Miss { distance: 5_000_000_000_000_001, turns: 0 }
}

test "a pose at exactly the radius is within it, whichever way it faces" {
  pose = Pose { x: 2, y: -3, z: 6, turns: each(0, 1, 2, 3) }
  expect distance_within(Pose {}, pose, 7) == 7
  expect distance_within(Pose {}, pose, 6) is none
  expect distance_within(Pose { x: 2, y: -3, z: 6 }, pose, 0) == 0
}

test "a fraction of a millimeter counts even at the largest radius" {
  radius = 2_147_483_647
  expect distance_within(Pose {}, Pose { x: radius - 1, y: 1 }, radius) == radius
  expect distance_within(Pose {}, Pose { x: radius, y: 1 }, radius) is none
}
