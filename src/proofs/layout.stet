// Facts about the trusted chains, which form a tree in each frame.
part of layout

// No other scan relies on the link that places `scan`, unless it's further from the origin.
pub proof fn only_deeper_scans_rely_on(layout: Layout, scan: Scan, other: Scan) {
  claim if layout.placements.get(scan)?.via is some(link) and layout.relies_on(other, link) {
    other == scan or layout.placements[other].depth > layout.placements[scan].depth
  }

  decreases layout.placements.get(other)?.depth else 0

  if layout.placements.get(other)?.via is some(via) {
    only_deeper_scans_rely_on(layout, scan, via.other_end(other))
  }
}
