// What the loops say about each of a layout's links: which are cleared, which are in doubt, and
// which nothing checks.
part proofs/branches
part proofs/counting
part proofs/odd_link
part proofs/same_audit
part proofs/splitting
part proofs/tasks

import ./frames { differ_only_in_lone_scans, share_frame }
import ./geometry { Distance, Drift, Pose, fits_exactly }
import ./journal { Journal, Link, Scan }
import ./layout {
  Layout, reports_misses, same_links_give_same_positions, only_deeper_scans_rely_on,
  only_trusted_links_are_relied_on, trusted_links_close_no_loop,
}
import ./worklist {
  Suspect, Task, choose_tasks, has_task, one_suspect_makes_one_task, share_no_loop,
  starts_with_most,
}

// Retracting the link would split its group, and the smaller part would have `holds` scans.
pub data Unchecked { link: Link, holds: Size }

pub data Audit { cleared: Size, in_doubt: Size, tasks: List<Task>, unchecked: List<Unchecked> }

pub spec fn is_cleared(layout: Layout, link: Link) -> Bool {
  any closing in layout.links {
    layout.closes_passing_loop(closing) and layout.is_on_loop(link, closing)
  }
}

pub spec fn is_in_doubt(layout: Layout, link: Link) -> Bool {
  not is_cleared(layout, link)
    and any conflict in layout.conflicts { layout.is_on_loop(link, conflict.link) }
}

pub spec fn is_on_reported_loop(layout: Layout, link: Link, at: Int) -> Bool {
  layout.conflicts.get(at) is some(conflict) and layout.is_on_loop(link, conflict.link)
}

pub spec fn is_on_no_loop(layout: Layout, link: Link) -> Bool {
  every closing in layout.links {
    layout.trusts(closing) or not layout.is_on_loop(link, closing)
  }
}

// Whether the link is in doubt, and is on every one of these reported loops.
pub spec fn could_explain(layout: Layout, link: Link, loops: [Size]) -> Bool {
  layout.links.has(link)
    and is_in_doubt(layout, link)
    and every at in loops { is_on_reported_loop(layout, link, at) }
}

pub spec fn could_explain_all(layout: Layout, link: Link) -> Bool {
  is_in_doubt(layout, link)
    and every conflict in layout.conflicts { layout.is_on_loop(link, conflict.link) }
}

// Every reported loop is in exactly one task. Every task has a loop and a link, and lists all the
// links that could explain its loops, and no other.
pub spec fn cover_reported_loops(tasks: [Task], layout: Layout) -> Bool {
  (every at: Size { has_task(tasks, at) == (at < layout.conflicts.size) })
    and share_no_loop(tasks)
    and every task in tasks {
      task.loops.size > 0 and task.links.size > 0 and every link: Link {
        task.links.has(link) == could_explain(layout, link, task.loops)
      }
    }
}

// The tasks are what `choose_tasks` makes of all the links in doubt, taken in order of id.
spec fn are_chosen_from_all_suspects(tasks: [Task], layout: Layout) -> Bool {
  any suspects: List<Suspect> {
    are_all_suspects(suspects, layout)
      and choose_tasks(suspects) returns _
      and tasks == choose_tasks(suspects)
  }
}

spec fn are_all_suspects(suspects: [Suspect], layout: Layout) -> Bool {
  are_suspects_among(suspects, layout.links, layout)
    and suspects.strictly_sorted((a, b) => a.link.id < b.link.id)
}

// The suspects are just those of the links that are in doubt, each with its reported loops.
spec fn are_suspects_among(suspects: [Suspect], links: [Link], layout: Layout) -> Bool {
  (every suspect in suspects {
    links.has(suspect.link)
      and is_in_doubt(layout, suspect.link)
      and are_loops_of(suspect.loops, suspect.link, layout, layout.conflicts.size)
  })
    and every link in links {
      if is_in_doubt(layout, link) {
        any suspect in suspects { suspect.link == link }
      }
    }
}

// A trusted link divides its group into the scans that rely on it and the rest.
pub spec fn smaller_side(layout: Layout, link: Link) -> Int {
  opaque
  scans = layout.placements.keys()
  min(
    scans.count(scan => layout.relies_on(scan, link)),
    scans.count(
      scan => share_frame(layout.placements, scan, link.from) and not layout.relies_on(scan, link)
    ),
  )
}

pub spec fn comes_before(a: Unchecked, b: Unchecked) -> Bool {
  a.holds > b.holds or (a.holds == b.holds and a.link.id < b.link.id)
}

pub spec fn are_ranked(unchecked: [Unchecked], layout: Layout) -> Bool {
  unchecked.strictly_sorted((a, b) => comes_before(a, b))
    and every listed in unchecked { listed.holds == smaller_side(layout, listed.link) }
}

pub spec fn lists(unchecked: [Unchecked], link: Link) -> Bool {
  any listed in unchecked { listed.link == link }
}

pub fn Audit.of(layout: Layout) -> Audit {
  // Each link is counted once, as what it is.
  claim result.cleared == layout.links.count(link => is_cleared(layout, link))
  claim result.in_doubt == layout.links.count(link => is_in_doubt(layout, link))
  claim result.cleared + result.in_doubt + result.unchecked.size == layout.links.size
  claim every link: Link {
    lists(result.unchecked, link) == (layout.links.has(link) and is_on_no_loop(layout, link))
  }

  claim are_ranked(result.unchecked, layout)
  claim cover_reported_loops(result.tasks, layout)
  claim every link in layout.links {
    if could_explain_all(layout, link) { result.tasks.size <= 1 }
  }

  // Several lists of tasks could cover the loops. This says which one it is, so that laptops with
  // the same links can be proved to get the same audit (`same_links_give_same_audit`).
  claim are_chosen_from_all_suspects(result.tasks, layout)

  on_passing_loop = cleared_links(layout)
  reported = reported_loops_by_link(layout)
  var cleared = 0, suspects = List<Suspect>(), unchecked = List<Link>()
  for at, link in layout.links {
    invariant cleared == layout.links[..at].count(done => is_cleared(layout, done))
    invariant suspects.size == layout.links[..at].count(done => is_in_doubt(layout, done))
    invariant cleared + suspects.size + unchecked.size == at
    invariant are_suspects_among(suspects, layout.links[..at], layout)
    invariant suspects.strictly_sorted((a, b) => a.link.id < b.link.id)
    invariant unchecked == layout.links[..at].filter(done => is_on_no_loop(layout, done))

    prove is_on_no_loop(layout, link) == not (on_passing_loop.has(link) or reported.has(link))
    if on_passing_loop.has(link) {
      cleared += 1
    } else if reported.get(link) is some(loops) {
      suspects.push(Suspect { link, loops })
    } else {
      unchecked.push(link)
    }
  }

  tasks = choose_tasks(suspects)
  proof tasks_cover_the_loops(layout, suspects, tasks)
  Audit { cleared, in_doubt: suspects.size, tasks, unchecked: rank_unchecked(layout, unchecked) }
}

fn rank_unchecked(layout: Layout, links: [Link]) -> List<Unchecked> {
  proved require links.all_distinct(link => link.id) and every link in links { layout.trusts(link) }
  claim result.size == links.size and every link: Link { lists(result, link) == links.has(link) }
  claim are_ranked(result, layout)

  sizes = branch_sizes(layout)
  var unchecked = List<Unchecked>()
  for at, link in links {
    invariant unchecked.size == at and every done, listed in unchecked {
      listed.link == links[done] and listed.holds == smaller_side(layout, listed.link)
    }

    proof sides_are_branches(layout, link)
    branch = sizes[if layout.placements[link.to].via == link { link.to } else { link.from }]
    group = sizes[layout.placements[link.from].origin]
    unchecked.push(Unchecked { link, holds: min(branch, group - branch) })
  }

  prove unchecked.all_distinct(listed => listed.link.id)
  unchecked.sort_by(listed => (-listed.holds, listed.link.id))
  prove unchecked.all_distinct(listed => listed.link.id)
  prove unchecked.strictly_sorted((a, b) => comes_before(a, b))
  unchecked
}

fn cleared_links(layout: Layout) -> Set<Link> {
  claim every link: Link { result.has(link) == is_cleared(layout, link) }

  var cleared = Set<Link>(), skips = Skips()
  passing = layout.passing_links()
  for at, closing in passing {
    invariant every link: Link {
      cleared.has(link) == any done in passing[..at] { layout.is_on_loop(link, done) }
    }

    clear_loop(layout, closing, edit cleared, edit skips)
  }

  cleared
}

// Takes a scan to one that's nearer its origin, past trusted links that are already cleared.
type Skips = Map<Scan, Scan>

spec fn only_pass_cleared(skips: Skips, layout: Layout, cleared: Set<Link>) -> Bool {
  every from, to in skips {
    every link: Link {
      cleared.has(link) or layout.relies_on(from, link) == layout.relies_on(to, link)
    }
  }
}

// Climbs from both ends of the closing link until they meet. Thousands of loops can share one long
// corridor, so each climb lengthens the skips that it takes.
fn clear_loop(layout: Layout, closing: Link, edit cleared: Set<Link>, edit skips: Skips) {
  proved require only_pass_cleared(skips, layout, cleared)
  claim only_pass_cleared(skips, layout, cleared)
  claim every link: Link {
    cleared.has(link) == ((old cleared).has(link) or layout.is_on_loop(link, closing))
  }

  placed = layout.placements
  cleared.add(closing)
  var deeper = copy closing.from, other = copy closing.to
  while deeper != other {
    invariant only_pass_cleared(skips, layout, cleared)

    // What's left to clear is between the two scans.
    invariant every link: Link {
      ((old cleared).has(link) or layout.is_on_loop(link, closing))
        == (cleared.has(link) or layout.relies_on(deeper, link) != layout.relies_on(other, link))
    }

    if placed[deeper].depth < placed[other].depth { swap(edit deeper, edit other) }
    if skips.get(deeper) is some(next) {
      skips[deeper] = skips.get(next) else next
    } else {
      link = placed[deeper].via else panic("a link's ends meet at their origin, or before it")
      proof only_deeper_scans_rely_on(layout, deeper, other)
      cleared.add(link)
      skips[deeper] = link.other_end(deeper)
    }

    deeper = copy skips[deeper]
  }
}

// Whether `loops` are those of the first `count` reported loops that the link is on, in order.
spec fn are_loops_of(loops: [Size], link: Link, layout: Layout, count: Int) -> Bool {
  loops.strictly_sorted((a, b) => a < b) and every at: Size {
    loops.has(at) == (at < count and is_on_reported_loop(layout, link, at))
  }
}

spec fn indexes_loops(reported: Map<Link, List<Size>>, layout: Layout, count: Int) -> Bool {
  (every _, loops in reported { loops.size > 0 }) and every link: Link {
    are_loops_of(reported.get(link) else [], link, layout, count)
  }
}

fn reported_loops_by_link(layout: Layout) -> Map<Link, List<Size>> {
  claim indexes_loops(result, layout, layout.conflicts.size)
  claim every link: Link {
    result.has(link) == any conflict in layout.conflicts { layout.is_on_loop(link, conflict.link) }
  }

  var reported = Map<Link, List<Size>>()
  for at, conflict in layout.conflicts {
    invariant indexes_loops(reported, layout, at)

    path = layout.loop_closed_by(conflict.link)
    for step, link in path {
      invariant every _, loops in reported { loops.size > 0 }
      invariant every other: Link {
        are_loops_of(
          reported.get(other) else [],
          other,
          layout,
          if path[..step].has(other) { at + 1 } else { at },
        )
      }

      reported.get_or_insert(link, []).push(at)
    }
  }

  prove every link, loops in reported {
    loops.has(loops[0]) and is_on_reported_loop(layout, link, loops[0])
  }

  prove every at, conflict in layout.conflicts {
    every link: Link {
      if layout.is_on_loop(link, conflict.link) { (reported.get(link) else []).has(at) }
    }
  }

  reported
}

// A scan's branch is itself and all the scans that are placed through it. An origin's is its group.
fn branch_sizes(layout: Layout) -> Map<Scan, Int> {
  claim every scan, _ in layout.placements { result.get(scan) == branch_size(layout, scan) }

  placed = layout.placements
  deepest_first = placed.keys().sorted_by(scan => -placed[scan].depth)
  var sizes = Map<Scan, Int>()
  for at, scan in deepest_first {
    invariant every top: Scan {
      (sizes.get(top) else 0) == counted(layout, top, deepest_first[..at])
    }

    invariant every done in deepest_first[..at] { sizes.has(done) }

    prove not deepest_first[..at].has(scan)
    prove every other, placement in placed {
      placement.depth <= placed[scan].depth or deepest_first[..at].has(other)
    }

    proof count_one_more(layout, deepest_first[..at], scan)
    prove deepest_first[..at + 1] == deepest_first[..at] + [scan]
    sizes.increment(scan)
    if placed[scan].via is some(link) {
      size = sizes[scan]
      sizes.get_or_insert(link.other_end(scan), 0) += size
    }
  }

  prove every scan, _ in placed {
    counted(layout, scan, deepest_first) == branch_size(layout, scan)
  } by {
    whole_branch_is_counted(layout, scan, deepest_first)
  }

  sizes
}

// A link is listed as unchecked if, and only if, retracting it would put its scans in two frames.
pub proof fn unchecked_links_split_their_groups(layout: Layout, link: Link, retracted: Layout) {
  require layout.links.has(link) and lacks_only(retracted, layout, link)
  claim if Audit.of(layout) returns audit {
    lists(audit.unchecked, link) != share_frame(retracted.placements, link.from, link.to)
  }

  if is_on_no_loop(layout, link) {
    parted_without_a_loop(layout, link, retracted)
  } else {
    joined_by_a_loop(layout, link, retracted)
  }
}

// An unchecked link holds the scans of the smaller frame that retracting it would leave.
pub proof fn unchecked_links_hold_the_smaller_part(
  layout: Layout,
  listed: Unchecked,
  retracted: Layout,
) {
  require lacks_only(retracted, layout, listed.link)
  claim if Audit.of(layout) returns audit and audit.unchecked.has(listed) {
    listed.holds
      == min(frame_size(retracted, listed.link.from), frame_size(retracted, listed.link.to))
  }

  if Audit.of(layout) returns audit and audit.unchecked.has(listed) {
    sides_become_frames(layout, listed.link, retracted)
  }
}

pub spec fn frame_size(layout: Layout, member: Scan) -> Int {
  layout.placements.keys().count(scan => share_frame(layout.placements, scan, member))
}

// Retracting a link leaves every scan, and every other link.
pub spec fn lacks_only(retracted: Layout, layout: Layout, link: Link) -> Bool {
  (every scan: Scan {
    retracted.placements.has(scan) == layout.placements.has(scan)
  })
    and every other: Link {
      retracted.links.has(other) == (layout.links.has(other) and other != link)
    }
}

// If the scans have `real` poses that all the remaining links but one fit exactly, there's at most
// one task, and it lists the odd link out.
pub proof fn the_odd_link_is_found(
  journal: Journal,
  tolerance: Distance,
  real: Map<Scan, Pose>,
  odd: Link,
) {
  require every link: Link {
    if journal.is_standing(link) and link != odd { is_true_to(real, link) }
  }

  claim if Layout.of(journal, tolerance) returns layout and Audit.of(layout) returns audit {
    audit.tasks.size <= 1 and every task in audit.tasks { task.links.has(odd) }
  }

  if Layout.of(journal, tolerance) returns layout and Audit.of(layout) returns audit {
    prove every task in audit.tasks { has_task(audit.tasks, task.loops[0]) }
    if layout.conflicts.size > 0 {
      odd_link_explains_all(layout, tolerance, real, odd)
      prove every task in audit.tasks {
        every at in task.loops { has_task(audit.tasks, at) }
      }

      prove every task in audit.tasks { could_explain(layout, odd, task.loops) }
    }
  }
}

pub spec fn is_true_to(real: Map<Scan, Pose>, link: Link) -> Bool {
  real.get(link.from) is some(from)
    and real.get(link.to) is some(to)
    and fits_exactly(from, link.offset, to)
}

// The journals may differ in their order, their retractions and the links that those withdrew.
pub proof fn same_links_give_same_audit(a: Journal, b: Journal, tolerance: Distance) {
  require every link: Link { a.is_standing(link) == b.is_standing(link) }
  claim if Layout.of(a, tolerance) returns first and Layout.of(b, tolerance) returns second {
    if Audit.of(first) returns one and Audit.of(second) returns other { one == other }
  }

  same_links_give_same_positions(a, b, tolerance)
  if Layout.of(a, tolerance) returns first and Layout.of(b, tolerance) returns second {
    lone_scans_are_ignored(first, second)
  }
}
