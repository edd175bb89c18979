// Facts about the trusted chains, which form a tree in each frame. They lead to the origin, no
// chain is shorter, and two of them join up into a loop.
part of layout

// No other scan relies on the link that places `scan`, unless it's further from the origin.
pub proof fn only_deeper_scans_rely_on(layout: Layout, scan: Scan, other: Scan) {
  claim if layout.placements.get(scan)?.via is some(link) and layout.relies_on(other, link) {
    other == scan or layout.placements[other].depth > layout.placements[scan].depth
  }

  decreases layout.placements.get(other)?.depth else 0

  if layout.placements.get(other)?.via is some(via) {
    only_deeper_scans_rely_on(layout, scan, via.other_end(other))
  }
}

// Only the scans that rely on a trusted link are on its far side, and no other trusted link leads
// there.
pub proof fn trusted_links_close_no_loop(layout: Layout, trusted: Link, link: Link) {
  claim if layout.trusts(trusted) {
    (layout.relies_on(trusted.from, link) != layout.relies_on(trusted.to, link))
      == (link == trusted)
  }

  only_deeper_scans_rely_on(layout, trusted.from, trusted.to)
  only_deeper_scans_rely_on(layout, trusted.to, trusted.from)
}

pub proof fn only_trusted_links_are_relied_on(layout: Layout, scan: Scan, link: Link) {
  claim if layout.relies_on(scan, link) {
    layout.trusts(link)
      and layout.links.has(link)
      and share_frame(layout.placements, scan, link.from)
  }

  decreases layout.placements.get(scan)?.depth else 0

  if layout.placements.get(scan)?.via is some(via) {
    only_trusted_links_are_relied_on(layout, via.other_end(scan), link)
  }
}

proof fn trusted_links_lead_to_origin(placed: Placements, links: [Link], scan: Scan) {
  require follows_links(placed, links) and placed.has(scan)
  claim has_chain(links, placed[scan].origin, scan, placed[scan].depth)
  decreases placed[scan].depth

  if placed[scan].via is some(link) {
    trusted_links_lead_to_origin(placed, links, link.other_end(scan))
  }
}

proof fn no_chain_is_shorter(placed: Placements, links: [Link], scan: Scan, length: Int) {
  require follows_links(placed, links) and has_no_shortcuts(placed, links)
  require every link in links { share_frame(placed, link.from, link.to) }
  require origins_come_first(placed)
  require placed.has(scan) and 0 <= length < placed[scan].depth
  claim not has_chain(links, placed[scan].origin, scan, length)
  decreases length

  if length > 0 {
    prove every link in links {
      if link.touches(scan) {
        not has_chain(links, placed[scan].origin, link.other_end(scan), length - 1)
      }
    } by {
      no_chain_is_shorter(placed, links, link.other_end(scan), length - 1)
    }
  }
}

proof fn paths_meet(outward: [Link], homeward: [Link], start: Scan, meeting: Scan) {
  claim if leads(outward, start, meeting) and leads(homeward, start, meeting) {
    leads(outward + homeward.reversed(), start, start)
  }

  decreases homeward.size

  if homeward.last() is some(last) {
    rest = homeward[..homeward.size - 1]
    paths_meet(outward + [last], rest, start, last.other_end(meeting))
  }
}
