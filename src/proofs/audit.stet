// Why the links on no loop are those whose retraction would split a group. A trusted link divides
// its group into the scans that rely on it and the rest. Any other link between those two sides
// closes a loop that it's on.
part of audit

proof fn parted_without_a_loop(layout: Layout, link: Link, retracted: Layout) {
  require layout.links.has(link)
    and lacks_only(retracted, layout, link)
    and is_on_no_loop(layout, link)
  claim not share_frame(retracted.placements, link.from, link.to)

  trusted_links_close_no_loop(layout, link, link)
  new_origin_is_on_same_side(layout, link, retracted, link.from)
  new_origin_is_on_same_side(layout, link, retracted, link.to)  // This one is on the other side.
}

proof fn new_origin_is_on_same_side(layout: Layout, link: Link, retracted: Layout, scan: Scan) {
  require lacks_only(retracted, layout, link) and is_on_no_loop(layout, link)
  claim if retracted.placements.get(scan) is some(placement) {
    layout.relies_on(scan, link) == layout.relies_on(placement.origin, link)
      and share_frame(layout.placements, scan, placement.origin)
  }

  decreases retracted.placements.get(scan)?.depth else 0

  if retracted.placements.get(scan)?.via is some(via) {
    trusted_links_close_no_loop(layout, via, link)
    new_origin_is_on_same_side(layout, link, retracted, via.other_end(scan))
  }
}

proof fn joined_by_a_loop(layout: Layout, link: Link, retracted: Layout) {
  require layout.links.has(link)
    and lacks_only(retracted, layout, link)
    and not is_on_no_loop(layout, link)
  claim share_frame(retracted.placements, link.from, link.to)

  prove every closing in layout.links {
    if not layout.trusts(closing) and layout.is_on_loop(link, closing) {
      share_frame(retracted.placements, link.from, link.to)
    }
  } by {
    if closing == link {
      joined_by_trusted_links(layout, link, retracted)
    } else {
      joined_by_closing_link(layout, link, retracted, closing)
    }
  }
}

proof fn joined_by_trusted_links(layout: Layout, unused: Link, retracted: Layout) {
  require layout.links.has(unused)
    and lacks_only(retracted, layout, unused)
    and not layout.trusts(unused)
  claim share_frame(retracted.placements, unused.from, unused.to)

  // Both of its scans keep their chains to the origin.
  prove every scan in [unused.from, unused.to] {
    share_frame(retracted.placements, scan, layout.placements[scan].origin)
  } by {
    only_trusted_links_are_relied_on(layout, scan, unused)
    each_side_stays_joined(layout, unused, retracted, scan)
  }
}

proof fn joined_by_closing_link(layout: Layout, link: Link, retracted: Layout, closing: Link) {
  require lacks_only(retracted, layout, link)
    and retracted.links.has(closing)
    and layout.is_on_loop(link, closing)
  claim share_frame(retracted.placements, link.from, link.to)

  loops_join_the_same_sides(layout, link, closing)
  prove share_frame(retracted.placements, closing.from, closing.to)
  each_side_stays_joined(layout, link, retracted, closing.from)
  each_side_stays_joined(layout, link, retracted, closing.to)
  each_side_stays_joined(layout, link, retracted, link.from)
  each_side_stays_joined(layout, link, retracted, link.to)
}

// The scan nearest the origin on this scan's side of the link.
spec fn top_of_side(layout: Layout, link: Link, scan: Scan) -> Scan {
  opaque
  if not layout.relies_on(scan, link) { return layout.placements.get(scan)?.origin else scan }
  if layout.placements.get(link.to)?.via == link { link.to } else { link.from }
}

proof fn loops_join_the_same_sides(layout: Layout, link: Link, closing: Link) {
  require layout.links.has(closing) and closing != link and layout.is_on_loop(link, closing)
  claim layout.links.has(link)

  spec a = top_of_side(layout, link, closing.from)
  spec b = top_of_side(layout, link, closing.to)
  spec sides = (top_of_side(layout, link, link.from), top_of_side(layout, link, link.to))
  claim sides == (a, b) or sides == (b, a)

  only_trusted_links_are_relied_on(layout, closing.from, link)
  only_trusted_links_are_relied_on(layout, closing.to, link)
  trusted_links_close_no_loop(layout, link, link)
}

proof fn each_side_stays_joined(layout: Layout, link: Link, retracted: Layout, scan: Scan) {
  require lacks_only(retracted, layout, link) and layout.placements.has(scan)
  claim share_frame(retracted.placements, scan, top_of_side(layout, link, scan))
  decreases layout.placements[scan].depth

  if layout.placements[scan].via is some(via) {
    each_side_stays_joined(layout, link, retracted, via.other_end(scan))
  }
}

spec fn are_suspects_among(suspects: [Suspect], links: [Link], layout: Layout) -> Bool {
  (every suspect in suspects {
    links.has(suspect.link)
      and is_in_doubt(layout, suspect.link)
      and are_loops_of(suspect.loops, suspect.link, layout, layout.conflicts.size)
  })
    and every link in links {
      if is_in_doubt(layout, link) {
        any suspect in suspects { suspect.link == link }
      }
    }
}

// An unused link is on no loop but its own, so every reported loop has a suspect.
proof fn closing_link_is_in_doubt(layout: Layout, at: Size) {
  require at < layout.conflicts.size
  claim is_in_doubt(layout, layout.conflicts[at].link)

  link = layout.conflicts[at].link
  prove every scan: Scan { not layout.relies_on(scan, link) } by {
    only_trusted_links_are_relied_on(layout, scan, link)
  }
}

proof fn tasks_cover_the_loops(layout: Layout, suspects: [Suspect], tasks: [Task]) {
  require are_suspects_among(suspects, layout.links, layout)
  require every suspect in suspects {
    every at in suspect.loops { has_task(tasks, at) }
  }

  require share_no_loop(tasks) and starts_with_most(tasks, suspects)
  require every task in tasks { task.fits(suspects) }
  claim cover_reported_loops(tasks, layout)
  claim every link in layout.links {
    if could_explain_all(layout, link) { tasks.size <= 1 }
  }

  prove every at, conflict in layout.conflicts { has_task(tasks, at) } by {
    closing_link_is_in_doubt(layout, at)
    prove any suspect in suspects { suspect.link == conflict.link and suspect.loops.has(at) }
  }

  prove every task in tasks {
    every at in task.loops { at < layout.conflicts.size }
  }

  prove every suspect in suspects {
    if could_explain_all(layout, suspect.link) { tasks.size <= 1 }
  } by {
    one_suspect_makes_one_task(suspects, tasks, suspect)
  }
}
