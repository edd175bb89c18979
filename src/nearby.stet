// Finds the scans that are close enough to one scan to measure a link to.
import ./frames { share_frame }
import ./geometry {
  Distance, Offset, Radius, are_close_ignoring_turns, fits_exactly, is_distance_between,
}
import ./journal { Scan }
import ./layout { Layout }

// `offset` is what a link to this scan would say, if it agreed exactly with the positions.
pub data Neighbor { scan: Scan, distance: Distance, offset: Offset }

pub spec fn is_near(layout: Layout, center: Scan, scan: Scan, radius: Radius) -> Bool {
  scan != center
    and share_frame(layout.placements, center, scan)
    and are_close_ignoring_turns(
      layout.placements[center].pose,
      layout.placements[scan].pose,
      radius,
    )
}

// Going from the center by the offset gives exactly the scan's pose, and that's how far away it is.
pub spec fn is_true_neighbor(layout: Layout, center: Scan, neighbor: Neighbor) -> Bool {
  layout.placements.get(center) is some(here)
    and layout.placements.get(neighbor.scan) is some(there)
    and fits_exactly(here.pose, neighbor.offset, there.pose)
    and is_distance_between(neighbor.distance, here.pose, there.pose)
}

pub spec fn comes_before(a: Neighbor, b: Neighbor) -> Bool {
  a.distance < b.distance or (a.distance == b.distance and a.scan < b.scan)
}

pub spec fn lists(neighbors: [Neighbor], scan: Scan) -> Bool {
  any neighbor in neighbors { neighbor.scan == scan }
}

pub fn neighbors_of(layout: Layout, center: Scan, radius: Radius) -> List<Neighbor>? {
  claim (result is not none) == layout.placements.has(center)

  // It lists each scan that's near, once, and no other.
  claim if result is some(found) {
    every scan: Scan { lists(found, scan) == is_near(layout, center, scan, radius) }
  }

  claim if result is some(found) { found.strictly_sorted((a, b) => comes_before(a, b)) }
  claim if result is some(found) {
    every neighbor in found { is_true_neighbor(layout, center, neighbor) }
  }

  // Rounding never makes a listed scan look further away than was asked for.
  claim if result is some(found) {
    every neighbor in found { neighbor.distance <= radius }
  }

  here = try layout.placements.get(center)
  var neighbors = List<Neighbor>()
  for scan, there in layout.placements {
    invariant every other: Scan {
      lists(neighbors, other) == (is_near(layout, center, other, radius) and not _rest.has(other))
    }

    invariant neighbors.all_distinct(neighbor => neighbor.scan)
    invariant every neighbor in neighbors {
      is_true_neighbor(layout, center, neighbor) and neighbor.distance <= radius
    }

    // Positions in two frames say nothing about how far apart their scans are.
    if scan == center or there.origin != here.origin { continue }
    distance = geometry.distance_within(here.pose, there.pose, radius) else continue
    neighbors.push(Neighbor { scan, distance, offset: here.pose.offset_to(there.pose) })
  }

  neighbors.sort_by(neighbor => (neighbor.distance, neighbor.scan[..]))
  prove neighbors.all_distinct(neighbor => neighbor.scan)
  neighbors
}

// If one scan lists another, then that one lists it back, at the same distance.
pub proof fn neighbors_list_each_other(
  layout: Layout,
  center: Scan,
  listed: Neighbor,
  radius: Radius,
) {
  claim if neighbors_of(layout, center, radius) returns some(found)
      and found.has(listed)
      and neighbors_of(layout, listed.scan, radius) returns answer {
    answer is some(theirs)
      and any back in theirs { back.scan == center and back.distance == listed.distance }
  }

  if neighbors_of(layout, center, radius) returns some(found)
      and found.has(listed)
      and neighbors_of(layout, listed.scan, radius) returns some(theirs) {
    prove is_near(layout, listed.scan, center, radius)
    (here, there) = (layout.placements[center].pose, layout.placements[listed.scan].pose)
    prove every back in theirs {
      if back.scan == center { back.distance == listed.distance }
    } by {
      geometry.distance_is_the_same_both_ways(here, there, listed.distance, back.distance)
    }
  }
}
