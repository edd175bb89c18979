// Finds the scans that are close enough to one scan to measure a link to.
import ./geometry { Distance, Offset, Radius }
import ./journal { Scan }
import ./layout { Layout }

// `offset` is what a link to this scan would say, if it agreed exactly with the positions.
pub data Neighbor { scan: Scan, distance: Distance, offset: Offset }

// Nearest first, or none if the layout has no such scan.
pub fn neighbors_of(layout: Layout, center: Scan, radius: Radius) -> List<Neighbor>? {
  here = try layout.placements.get(center)
  var neighbors = List<Neighbor>()
  for scan, there in layout.placements {
    // Positions in two frames say nothing about how far apart their scans are.
    if scan == center or there.origin != here.origin { continue }
    distance = geometry.distance_within(here.pose, there.pose, radius) else continue
    neighbors.push(Neighbor { scan, distance, offset: here.pose.offset_to(there.pose) })
  }

  neighbors.sort_by(neighbor => (neighbor.distance, neighbor.scan[..]))
  neighbors
}
