// Why an audit depends only on the remaining links. Layouts with the same ones can still differ in
// their lone scans, but those are on no loop and in no link's group.
part of audit

spec fn are_alike(a: Layout, b: Layout) -> Bool {
  a.links == b.links
    and a.conflicts == b.conflicts
    and differ_only_in_lone_scans(a.placements, b.placements)
}

proof fn lone_scans_are_ignored(a: Layout, b: Layout) {
  require are_alike(a, b)
  claim if Audit.of(a) returns one and Audit.of(b) returns other { one == other }

  same_verdicts(a, b)
  if Audit.of(a) returns one and Audit.of(b) returns other {
    same_tasks(a, b, one.tasks, other.tasks)
    same_unchecked(a, b, one.unchecked, other.unchecked)
  }
}

proof fn same_chains(a: Layout, b: Layout, scan: Scan) {
  require are_alike(a, b)
  claim every link: Link { a.relies_on(scan, link) == b.relies_on(scan, link) }
  decreases depth_of(a, scan)

  if a.placements.get(scan)?.via is some(via) { same_chains(a, b, via.other_end(scan)) }
}

proof fn same_verdicts(a: Layout, b: Layout) {
  require are_alike(a, b)
  claim every link: Link {
    every closing: Link { a.is_on_loop(link, closing) == b.is_on_loop(link, closing) }
  }

  claim every link: Link { is_cleared(a, link) == is_cleared(b, link) }
  claim every link: Link { is_in_doubt(a, link) == is_in_doubt(b, link) }
  claim every link: Link { is_on_no_loop(a, link) == is_on_no_loop(b, link) }

  prove every scan: Scan {
    every link: Link { a.relies_on(scan, link) == b.relies_on(scan, link) }
  } by {
    same_chains(a, b, scan)
  }
}

proof fn same_tasks(a: Layout, b: Layout, one: [Task], other: [Task]) {
  require are_alike(a, b)
    and are_chosen_from_all_suspects(one, a)
    and are_chosen_from_all_suspects(other, b)
  claim one == other

  prove every of_a: List<Suspect> {
    every of_b: List<Suspect> {
      if are_all_suspects(of_a, a) and are_all_suspects(of_b, b) { identical(of_a, of_b) }
    }
  } by {
    same_suspects(a, b, of_a, of_b)
  }
}

proof fn same_suspects(a: Layout, b: Layout, one: [Suspect], other: [Suspect]) {
  require are_alike(a, b) and are_all_suspects(one, a) and are_all_suspects(other, b)
  claim identical(one, other)

  same_verdicts(a, b)
  prove every x in one {
    every y in other {
      if x.link == y.link { identical(x, y) }
    }
  } by {
    same_members_sorted(x.loops, y.loops, (i, j) => i < j)
  }

  same_members_sorted(one, other, (x, y) => x.link.id < y.link.id)
}

proof fn same_unchecked(a: Layout, b: Layout, one: [Unchecked], other: [Unchecked]) {
  require are_alike(a, b) and are_ranked(one, a) and are_ranked(other, b)
  require every link: Link {
    lists(one, link) == lists(other, link) and (a.links.has(link) or not lists(one, link))
  }

  claim one == other

  prove every link in a.links { smaller_side(a, link) == smaller_side(b, link) } by {
    same_sides(a, b, link)
  }

  same_members_sorted(one, other, (x, y) => comes_before(x, y))
}

proof fn same_sides(a: Layout, b: Layout, link: Link) {
  require are_alike(a, b) and a.links.has(link)
  claim smaller_side(a, link) == smaller_side(b, link)

  prove every scan: Scan { a.relies_on(scan, link) == b.relies_on(scan, link) } by {
    same_chains(a, b, scan)
  }

  same_scans_same_count(a, b, scan => a.relies_on(scan, link), scan => b.relies_on(scan, link))
  same_scans_same_count(
    a,
    b,
    scan => share_frame(a.placements, scan, link.from) and not a.relies_on(scan, link),
    scan => share_frame(b.placements, scan, link.from) and not b.relies_on(scan, link),
  )
}
