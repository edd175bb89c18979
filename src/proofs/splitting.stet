// Why the links on no loop are those whose retraction would split a group. A trusted link divides
// its group into the scans that rely on it and the rest. Any other link between those two sides
// closes a loop that it's on.
part of audit

proof fn parted_without_a_loop(layout: Layout, link: Link, retracted: Layout) {
  require layout.links.has(link)
    and lacks_only(retracted, layout, link)
    and is_on_no_loop(layout, link)
  claim not share_frame(retracted.placements, link.from, link.to)

  trusted_links_close_no_loop(layout, link, link)
  new_origin_is_on_same_side(layout, link, retracted, link.from)
  new_origin_is_on_same_side(layout, link, retracted, link.to)  // This one is on the other side.
}

proof fn new_origin_is_on_same_side(layout: Layout, link: Link, retracted: Layout, scan: Scan) {
  require lacks_only(retracted, layout, link) and is_on_no_loop(layout, link)
  claim if retracted.placements.get(scan) is some(placement) {
    layout.relies_on(scan, link) == layout.relies_on(placement.origin, link)
      and share_frame(layout.placements, scan, placement.origin)
  }

  decreases retracted.placements.get(scan)?.depth else 0

  if retracted.placements.get(scan)?.via is some(via) {
    trusted_links_close_no_loop(layout, via, link)
    new_origin_is_on_same_side(layout, link, retracted, via.other_end(scan))
  }
}

proof fn joined_by_a_loop(layout: Layout, link: Link, retracted: Layout) {
  require layout.links.has(link)
    and lacks_only(retracted, layout, link)
    and not is_on_no_loop(layout, link)
  claim share_frame(retracted.placements, link.from, link.to)

  prove every closing in layout.links {
    if not layout.trusts(closing) and layout.is_on_loop(link, closing) {
      share_frame(retracted.placements, link.from, link.to)
    }
  } by {
    if closing == link {
      joined_by_trusted_links(layout, link, retracted)
    } else {
      joined_by_closing_link(layout, link, retracted, closing)
    }
  }
}

proof fn joined_by_trusted_links(layout: Layout, unused: Link, retracted: Layout) {
  require layout.links.has(unused)
    and lacks_only(retracted, layout, unused)
    and not layout.trusts(unused)
  claim share_frame(retracted.placements, unused.from, unused.to)

  // Both of its scans keep their chains to the origin.
  prove every scan in [unused.from, unused.to] {
    share_frame(retracted.placements, scan, layout.placements[scan].origin)
  } by {
    only_trusted_links_are_relied_on(layout, scan, unused)
    each_side_stays_joined(layout, unused, retracted, scan)
  }
}

proof fn joined_by_closing_link(layout: Layout, link: Link, retracted: Layout, closing: Link) {
  require lacks_only(retracted, layout, link)
    and retracted.links.has(closing)
    and layout.is_on_loop(link, closing)
  claim share_frame(retracted.placements, link.from, link.to)

  loops_join_the_same_sides(layout, link, closing)
  prove share_frame(retracted.placements, closing.from, closing.to)
  each_side_stays_joined(layout, link, retracted, closing.from)
  each_side_stays_joined(layout, link, retracted, closing.to)
  each_side_stays_joined(layout, link, retracted, link.from)
  each_side_stays_joined(layout, link, retracted, link.to)
}

// The scan nearest the origin on this scan's side of the link.
spec fn top_of_side(layout: Layout, link: Link, scan: Scan) -> Scan {
  opaque
  if not layout.relies_on(scan, link) { return layout.placements.get(scan)?.origin else scan }
  layout.far_end(link)
}

proof fn loops_join_the_same_sides(layout: Layout, link: Link, closing: Link) {
  require layout.links.has(closing) and closing != link and layout.is_on_loop(link, closing)
  claim layout.links.has(link)

  spec a = top_of_side(layout, link, closing.from)
  spec b = top_of_side(layout, link, closing.to)
  spec sides = (top_of_side(layout, link, link.from), top_of_side(layout, link, link.to))
  claim sides == (a, b) or sides == (b, a)

  only_trusted_links_are_relied_on(layout, closing.from, link)
  only_trusted_links_are_relied_on(layout, closing.to, link)
  trusted_links_close_no_loop(layout, link, link)
}

proof fn each_side_stays_joined(layout: Layout, link: Link, retracted: Layout, scan: Scan) {
  require lacks_only(retracted, layout, link) and layout.placements.has(scan)
  claim share_frame(retracted.placements, scan, top_of_side(layout, link, scan))
  decreases layout.placements[scan].depth

  if layout.placements[scan].via is some(via) {
    each_side_stays_joined(layout, link, retracted, via.other_end(scan))
  }
}

proof fn sides_become_frames(layout: Layout, link: Link, retracted: Layout) {
  require layout.links.has(link)
    and lacks_only(retracted, layout, link)
    and is_on_no_loop(layout, link)
  claim smaller_side(layout, link)
    == min(frame_size(retracted, link.from), frame_size(retracted, link.to))

  trusted_links_close_no_loop(layout, link, link)
  far = layout.far_end(link)
  near = link.other_end(far)
  prove every scan, _ in layout.placements {
    share_frame(retracted.placements, scan, far) == layout.relies_on(scan, link)
      and share_frame(retracted.placements, scan, near)
        == (share_frame(layout.placements, scan, link.from) and not layout.relies_on(scan, link))
  } by {
    only_one_side_shares_a_frame(layout, link, retracted, scan, near)
    only_one_side_shares_a_frame(layout, link, retracted, scan, far)  // Likewise for the far side.
    only_trusted_links_are_relied_on(layout, scan, link)
  }

  same_scans_same_count(
    layout,
    retracted,
    scan => layout.relies_on(scan, link),
    scan => share_frame(retracted.placements, scan, far),
  )
  same_scans_same_count(
    layout,
    retracted,
    scan => share_frame(layout.placements, scan, link.from) and not layout.relies_on(scan, link),
    scan => share_frame(retracted.placements, scan, near),
  )
}

proof fn only_one_side_shares_a_frame(
  layout: Layout,
  link: Link,
  retracted: Layout,
  a: Scan,
  b: Scan,
) {
  require lacks_only(retracted, layout, link) and is_on_no_loop(layout, link)
  require layout.placements.has(a) and layout.placements.has(b)
  claim share_frame(retracted.placements, a, b)
    == (share_frame(layout.placements, a, b)
      and layout.relies_on(a, link) == layout.relies_on(b, link))

  new_origin_is_on_same_side(layout, link, retracted, a)
  new_origin_is_on_same_side(layout, link, retracted, b)
  each_side_stays_joined(layout, link, retracted, a)
  each_side_stays_joined(layout, link, retracted, b)
}
