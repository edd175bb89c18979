// What the loops say about each of a layout's links: which are cleared, which are in doubt, and
// which nothing checks.
import ./frames { Placements }
import ./journal { Link, Scan }
import ./layout { Layout }
import ./worklist { Suspect, Task, choose_tasks }

// Retracting the link would split its group, and the smaller part would have `holds` scans.
pub data Unchecked { link: Link, holds: Size }

pub data Audit { cleared: Size, in_doubt: Size, tasks: List<Task>, unchecked: List<Unchecked> }

pub fn Audit.of(layout: Layout) -> Audit {
  on_passing_loop = cleared_links(layout)
  reported = reported_loops_by_link(layout)
  sizes = branch_sizes(layout.placements)
  var cleared = 0, suspects = List<Suspect>(), unchecked = List<Unchecked>()
  for link in layout.links {
    if on_passing_loop.has(link) {
      cleared += 1
    } else if reported.get(link) is some(loops) {
      suspects.push(Suspect { link, loops })
    } else {
      branch = min(sizes[link.from], sizes[link.to])
      group = sizes[layout.placements[link.from].origin]
      unchecked.push(Unchecked { link, holds: min(branch, group - branch) })
    }
  }

  // The links are in order of id, and the sort keeps ties in that order.
  unchecked.sort_by_int(listed => -listed.holds)
  Audit { cleared, in_doubt: suspects.size, tasks: choose_tasks(suspects), unchecked }
}

fn cleared_links(layout: Layout) -> Set<Link> {
  var cleared = Set<Link>()
  for closing in layout.passing_links() { cleared.extend(layout.loop_closed_by(closing)) }
  cleared
}

fn reported_loops_by_link(layout: Layout) -> Map<Link, List<Size>> {
  var reported = Map<Link, List<Size>>()
  for at, conflict in layout.conflicts {
    for link in layout.loop_closed_by(conflict.link) { reported.get_or_insert(link, []).push(at) }
  }

  reported
}

// A scan's branch is itself and all the scans that are placed through it. An origin's is its group.
fn branch_sizes(placed: Placements) -> Map<Scan, Int> {
  var sizes = Map<Scan, Int>()
  for scan in placed.keys().sorted_by(scan => -placed[scan].depth) {
    sizes.increment(scan)
    if placed[scan].via is some(link) {
      size = sizes[scan]
      sizes.get_or_insert(link.other_end(scan), 0) += size
    }
  }

  sizes
}
