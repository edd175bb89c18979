// Why adding up branches, from the deepest scan to the origin, counts the scans on each side of a
// link.
part of audit

// If `scan` is in the branch of `top`, this is the next scan on the way down from `top` to it.
spec fn way_down(layout: Layout, top: Scan, scan: Scan) -> Scan? {
  claim if result is some(next) {
    if scan == top {
      next == top
    } else {
      is_placed_from(layout, next, top) and depth_of(layout, scan) > depth_of(layout, top)
    }
  }

  decreases depth_of(layout, scan)

  if scan == top or is_placed_from(layout, scan, top) { return scan }
  via = layout.placements.get(scan)?.via else return none
  way_down(layout, top, via.other_end(scan))
}

spec fn depth_of(layout: Layout, scan: Scan) -> Int { layout.placements.get(scan)?.depth else 0 }

spec fn is_placed_from(layout: Layout, scan: Scan, source: Scan) -> Bool {
  layout.placements.get(scan)?.via is some(via) and via.other_end(scan) == source
}

spec fn branch_size(layout: Layout, top: Scan) -> Int {
  layout.placements.keys().count(scan => way_down(layout, top, scan) is not none)
}

// How much of the branch has been counted, once the `done` scans have had their turns.
spec fn counted(layout: Layout, top: Scan, done: [Scan]) -> Int {
  layout.placements.keys().count(scan => is_counted(layout, top, done, scan))
}

spec fn is_counted(layout: Layout, top: Scan, done: [Scan], scan: Scan) -> Bool {
  way_down(layout, top, scan) is some(next) and done.has(next)
}

spec fn count_by_way(layout: Layout, top: Scan, next: Scan) -> Int {
  layout.placements.keys().count(scan => way_down(layout, top, scan) == next)
}

proof fn whole_branch_is_counted(layout: Layout, top: Scan, done: [Scan]) {
  require done.has(top) and every scan, placement in layout.placements {
    placement.depth <= depth_of(layout, top) or done.has(scan)
  }

  claim counted(layout, top, done) == branch_size(layout, top)
}

proof fn count_one_more(layout: Layout, done: [Scan], next: Scan) {
  require layout.placements.has(next) and not done.has(next)
  require every scan, placement in layout.placements {
    placement.depth <= depth_of(layout, next) or done.has(scan)
  }

  claim every top: Scan {
    counted(layout, top, done + [next])
      == counted(layout, top, done)
        + if top == next {
          1
        } else if is_placed_from(layout, next, top) {
          counted(layout, next, done) + 1
        } else {
          0
        }
  }

  scans = layout.placements.keys()
  prove every top: Scan {
    counted(layout, top, done + [next])
      == counted(layout, top, done) + count_by_way(layout, top, next)
  } by {
    counts_add_up(
      scans,
      scan => is_counted(layout, top, done + [next], scan),
      scan => is_counted(layout, top, done, scan),
      scan => way_down(layout, top, scan) == next,
    )
  }

  whole_branch_is_counted(layout, next, done + [next])
  prove every top: Scan {
    count_by_way(layout, top, next)
      == if top == next {
        1
      } else if is_placed_from(layout, next, top) {
        branch_size(layout, next)
      } else {
        0
      }
  } by {
    size_of_way(layout, top, next)
  }
}

proof fn size_of_way(layout: Layout, top: Scan, next: Scan) {
  require layout.placements.has(next)
  claim count_by_way(layout, top, next)
    == if top == next {
      1
    } else if is_placed_from(layout, next, top) {
      branch_size(layout, next)
    } else {
      0
    }

  scans = layout.placements.keys()
  if top == next {
    // This way holds `top` alone.
    count_same(scans, scan => way_down(layout, top, scan) == next, scan => scan == top)
  } else if is_placed_from(layout, next, top) {
    prove every scan in scans {
      (way_down(layout, top, scan) == next) == (way_down(layout, next, scan) is not none)
    } by {
      way_leads_to_its_branch(layout, top, next, scan)
    }
  }
}

proof fn way_leads_to_its_branch(layout: Layout, top: Scan, next: Scan, scan: Scan) {
  require is_placed_from(layout, next, top)
  claim (way_down(layout, top, scan) == next) == (way_down(layout, next, scan) is not none)
  decreases depth_of(layout, scan)

  if layout.placements.get(scan)?.via is some(via) {
    way_leads_to_its_branch(layout, top, next, via.other_end(scan))
  }
}

proof fn branch_members(layout: Layout, top: Scan, scan: Scan) {
  require layout.placements.has(top) and layout.placements.has(scan)
  claim (way_down(layout, top, scan) is not none)
    == if layout.placements[top].via is some(link) {
      layout.relies_on(scan, link)
    } else {
      layout.placements[scan].origin == top
    }

  decreases depth_of(layout, scan)

  if layout.placements[scan].via is some(via) { branch_members(layout, top, via.other_end(scan)) }
}

proof fn sides_are_branches(layout: Layout, link: Link) {
  require layout.trusts(link)

  spec far = branch_size(layout, layout.far_end(link))
  claim smaller_side(layout, link)
    == min(far, branch_size(layout, layout.placements[link.from].origin) - far)

  scans = layout.placements.keys()
  top = layout.far_end(link)
  origin = layout.placements[link.from].origin
  prove every scan in scans {
    (way_down(layout, top, scan) is not none) == layout.relies_on(scan, link)
      and (way_down(layout, origin, scan) is not none)
        == share_frame(layout.placements, scan, link.from)
      and (share_frame(layout.placements, scan, link.from) or not layout.relies_on(scan, link))
  } by {
    branch_members(layout, top, scan)     // This branch is the far side.
    branch_members(layout, origin, scan)  // This one is the whole group.
    only_trusted_links_are_relied_on(layout, scan, link)
  }

  counts_add_up(
    scans,
    scan => way_down(layout, origin, scan) is not none,
    scan => layout.relies_on(scan, link),
    scan => share_frame(layout.placements, scan, link.from) and not layout.relies_on(scan, link),
  )
}
