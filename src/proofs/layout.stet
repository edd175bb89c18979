// Facts about the trusted chains, which form a tree in each frame.
part of layout

// No other scan relies on the link that places `scan`, unless it's further from the origin.
pub proof fn only_deeper_scans_rely_on(layout: Layout, scan: Scan, other: Scan) {
  claim if layout.placements.get(scan)?.via is some(link) and layout.relies_on(other, link) {
    other == scan or layout.placements[other].depth > layout.placements[scan].depth
  }

  decreases layout.placements.get(other)?.depth else 0

  if layout.placements.get(other)?.via is some(via) {
    only_deeper_scans_rely_on(layout, scan, via.other_end(other))
  }
}

// Only the scans that rely on a trusted link are on its far side, and no other trusted link leads
// there.
pub proof fn trusted_links_close_no_loop(layout: Layout, trusted: Link, link: Link) {
  claim if layout.trusts(trusted) {
    (layout.relies_on(trusted.from, link) != layout.relies_on(trusted.to, link))
      == (link == trusted)
  }

  only_deeper_scans_rely_on(layout, trusted.from, trusted.to)
  only_deeper_scans_rely_on(layout, trusted.to, trusted.from)
}

pub proof fn only_trusted_links_are_relied_on(layout: Layout, scan: Scan, link: Link) {
  claim if layout.relies_on(scan, link) {
    layout.trusts(link)
      and layout.links.has(link)
      and share_frame(layout.placements, scan, link.from)
  }

  decreases layout.placements.get(scan)?.depth else 0

  if layout.placements.get(scan)?.via is some(via) {
    only_trusted_links_are_relied_on(layout, via.other_end(scan), link)
  }
}
