// What the loops say about each of a layout's links: which are cleared, which are in doubt, and
// which nothing checks.
import ./frames { Placements }
import ./journal { Link, Scan }
import ./layout { Layout }
import ./worklist { Suspect, Task, choose_tasks }

// Retracting the link would split its group, and the smaller part would have `holds` scans.
pub data Unchecked { link: Link, holds: Size }

pub data Audit { cleared: Size, in_doubt: Size, tasks: List<Task>, unchecked: List<Unchecked> }

pub fn Audit.of(layout: Layout) -> Audit {
  on_passing_loop = cleared_links(layout)
  reported = reported_loops_by_link(layout)
  sizes = branch_sizes(layout.placements)
  var cleared = 0, suspects = List<Suspect>(), unchecked = List<Unchecked>()
  for link in layout.links {
    if on_passing_loop.has(link) {
      cleared += 1
    } else if reported.get(link) is some(loops) {
      suspects.push(Suspect { link, loops })
    } else {
      branch = min(sizes[link.from], sizes[link.to])
      group = sizes[layout.placements[link.from].origin]
      unchecked.push(Unchecked { link, holds: min(branch, group - branch) })
    }
  }

  // The links are in order of id, and the sort keeps ties in that order.
  unchecked.sort_by_int(listed => -listed.holds)
  Audit { cleared, in_doubt: suspects.size, tasks: choose_tasks(suspects), unchecked }
}

fn cleared_links(layout: Layout) -> Set<Link> {
  var cleared = Set<Link>(), skips = Skips()
  for closing in layout.passing_links() {
    clear_loop(layout.placements, closing, edit cleared, edit skips)
  }

  cleared
}

// Takes a scan to one that's nearer its origin, past trusted links that are already cleared.
type Skips = Map<Scan, Scan>

// Climbs from both ends of the closing link until they meet. Thousands of loops can share one long
// corridor, so each climb lengthens the skips that it takes.
fn clear_loop(placed: Placements, closing: Link, edit cleared: Set<Link>, edit skips: Skips) {
  cleared.add(closing)
  var deeper = copy closing.from, other = copy closing.to
  while deeper != other {
    if placed[deeper].depth < placed[other].depth { swap(edit deeper, edit other) }
    if skips.get(deeper) is some(next) {
      skips[deeper] = skips.get(next) else next
    } else {
      link = placed[deeper].via else panic("a link's ends meet at their origin, or before it")
      cleared.add(link)
      skips[deeper] = link.other_end(deeper)
    }

    deeper = copy skips[deeper]
  }
}

fn reported_loops_by_link(layout: Layout) -> Map<Link, List<Size>> {
  var reported = Map<Link, List<Size>>()
  for at, conflict in layout.conflicts {
    for link in layout.loop_closed_by(conflict.link) { reported.get_or_insert(link, []).push(at) }
  }

  reported
}

// A scan's branch is itself and all the scans that are placed through it. An origin's is its group.
fn branch_sizes(placed: Placements) -> Map<Scan, Int> {
  var sizes = Map<Scan, Int>()
  for scan in placed.keys().sorted_by(scan => -placed[scan].depth) {
    sizes.increment(scan)
    if placed[scan].via is some(link) {
      size = sizes[scan]
      sizes.get_or_insert(link.other_end(scan), 0) += size
    }
  }

  sizes
}
