// What a laptop makes of its journal: where each scan is, and which loops disagree. It's worked out
// afresh from the whole journal, so it keeps no trace of how the entries arrived.
part proofs/chains, proofs/same_layout

import ./frames {
  Placements, differ_only_in_lone_scans, follows_links, has_chain, has_no_shortcuts,
  origins_come_first, share_frame,
}
import ./geometry { Distance, Miss, are_close_with_same_turns, fits_exactly, is_miss_between }
import ./journal { Journal, Link, Scan }

// An unused link, and how far it puts its `to` scan from where that scan was placed.
pub data Conflict { link: Link, miss: Miss }

pub type Layout {
  pub readonly links: List<Link>,
  pub readonly placements: Placements,
  pub readonly conflicts: List<Conflict>,
}
  // Each scan sits exactly where its trusted link says, and no remaining link joins two frames.
  claim follows_links(@placements, @links)
  claim every link in @links { share_frame(@placements, link.from, link.to) }
  claim every _, placement in @placements {
    @placements.get(placement.origin) == frames.Placement { origin: placement.origin }
  }
  claim @links.strictly_sorted((a, b) => a.id < b.id)

  // Only an unused link is ever reported.
  claim every conflict in @conflicts { @links.has(conflict.link) and not @trusts(conflict.link) }

pub spec fn agrees(placed: Placements, link: Link, tolerance: Distance) -> Bool {
  placed.get(link.from) is some(from)
    and placed.get(link.to) is some(to)
    and are_close_with_same_turns(from.pose.forward(link.offset), to.pose, tolerance)
}

// Whether the conflict's miss is the gap between where its link puts a scan and where that scan is.
pub spec fn has_true_miss(placed: Placements, conflict: Conflict) -> Bool {
  placed.get(conflict.link.from) is some(from)
    and placed.get(conflict.link.to) is some(to)
    and is_miss_between(conflict.miss, from.pose.forward(conflict.link.offset), to.pose)
}

// Each link was checked without overflow, and is reported if, and only if, it doesn't agree.
pub spec fn reports_misses(layout: Layout, tolerance: Distance) -> Bool {
  every link in layout.links {
    layout.placements[link.from].pose.forward(link.offset) returns _
      and agrees(layout.placements, link, tolerance)
        != any conflict in layout.conflicts { conflict.link == link }
  }
}

pub fn Layout.of(journal: Journal, tolerance: Distance) -> Layout {
  // It uses every link that hasn't been retracted, and no other, and it places every scan.
  claim every link: Link { result.links.has(link) == journal.is_standing(link) }
  claim every scan: Scan { result.placements.has(scan) == journal.mentions(scan) }

  // Every scan in a frame has a chain of remaining links to that frame's origin.
  claim every scan, placement in result.placements {
    has_chain(result.links, placement.origin, scan, placement.depth)
  }

  // A frame's origin is its first scan by name, and no chain from there is shorter than the trusted
  // one.
  claim origins_come_first(result.placements)
  claim every scan, placement in result.placements {
    every length in 0..placement.depth {
      not has_chain(result.links, placement.origin, scan, length)
    }
  }

  // A link is reported if, and only if, it misses by more than the tolerance.
  claim reports_misses(result, tolerance)

  // Each is reported once, with the true size of its miss.
  claim result.conflicts.strictly_sorted((a, b) => a.link.id < b.link.id)
  claim every conflict in result.conflicts { has_true_miss(result.placements, conflict) }

  links = journal.standing_links()
  placements = frames.place(journal.scans(), links)
  prove every scan, placement in placements {
    has_chain(links, placement.origin, scan, placement.depth)
  } by {
    trusted_links_lead_to_origin(placements, links, scan)
  }

  prove every scan, placement in placements {
    every length in 0..placement.depth { not has_chain(links, placement.origin, scan, length) }
  } by {
    no_chain_is_shorter(placements, links, scan, length)
  }

  conflicts = find_conflicts(placements, links, tolerance)
  Layout { links, placements, conflicts }
}

spec fn is_exact(placed: Placements, link: Link) -> Bool {
  placed.get(link.from) is some(from)
    and placed.get(link.to) is some(to)
    and fits_exactly(from.pose, link.offset, to.pose)
}

// Trusted links fit exactly, so checking them too does no harm.
fn find_conflicts(placed: Placements, links: [Link], tolerance: Distance) -> List<Conflict> {
  claim every link in links {
    agrees(placed, link, tolerance) or any conflict in result { conflict.link == link }
  }

  claim every conflict in result {
    links.has(conflict.link) and not agrees(placed, conflict.link, tolerance)
  }

  claim every conflict in result { has_true_miss(placed, conflict) }
  claim every conflict in result { not is_exact(placed, conflict.link) }
  claim every link in links {
    placed.get(link.from) is some(from) and from.pose.forward(link.offset) returns _
  }

  claim if links.strictly_sorted((a, b) => a.id < b.id) {
    result.strictly_sorted((a, b) => a.link.id < b.link.id)
  }

  var conflicts = List<Conflict>()
  for at, link in links {
    invariant every conflict in conflicts {
      links[..at].has(conflict.link)
        and not agrees(placed, conflict.link, tolerance)
        and has_true_miss(placed, conflict)
        and not is_exact(placed, conflict.link)
    }

    invariant if links.strictly_sorted((a, b) => a.id < b.id) {
      every j in 0..conflicts.size {
        every i in 0..j { conflicts[i].link.id < conflicts[j].link.id }
      }
    }

    measured = placed[link.from].pose.forward(link.offset)
    miss = geometry.miss_beyond(measured, placed[link.to].pose, tolerance) else continue
    conflicts.push(Conflict { link, miss })
  }

  conflicts
}

// The scans of each frame, by its origin. Both are in order of their names.
pub fn Layout.groups(self) -> Map<Scan, List<Scan>> {
  claim every origin, scans in result {
    every scan in scans { @placements.get(scan)?.origin == origin }
  }

  claim every scan, placement in @placements {
    result.get(placement.origin) is some(scans) and scans.has(scan)
  }

  @placements.keys().sorted().group_by(scan => copy @placements[scan].origin)
}

// Whether walking the links in order, each in either direction, leads from `start` to `end`.
pub spec fn leads(path: [Link], start: Scan, end: Scan) -> Bool {
  last = path.last() else return start == end
  last.touches(end) and leads(path[..path.size - 1], start, last.other_end(end))
}

pub spec fn Layout.trusts(self, link: Link) -> Bool {
  @placements.get(link.from)?.via == link or @placements.get(link.to)?.via == link
}

// The scan that a trusted link places, which is its end that's further from the origin.
pub spec fn Layout.far_end(self, trusted: Link) -> Scan {
  if @placements.get(trusted.to)?.via == trusted { trusted.to } else { trusted.from }
}

// Whether the link is on the trusted chain that leads to the scan from its origin.
pub spec fn Layout.relies_on(self, scan: Scan, link: Link) -> Bool {
  decreases @placements.get(scan)?.depth else 0

  via = @placements.get(scan)?.via else return false
  via == link or @relies_on(via.other_end(scan), link)
}

// A loop has its closing link, and each link that just one of that link's scans relies on.
pub spec fn Layout.is_on_loop(self, link: Link, closing: Link) -> Bool {
  link == closing or @relies_on(closing.from, link) != @relies_on(closing.to, link)
}

pub spec fn Layout.closes_passing_loop(self, link: Link) -> Bool {
  @links.has(link) and not @trusts(link) and every conflict in @conflicts { conflict.link != link }
}

// The unused links whose loops aren't reported.
pub fn Layout.passing_links(self) -> List<Link> {
  claim every link: Link { result.has(link) == @closes_passing_loop(link) }

  reported = Set.of(@conflicts.map(conflict => copy conflict.link))
  @links.filter(link => {
    @placements[link.from].via != link
      and @placements[link.to].via != link
      and not reported.has(link)
  })
}

// The loop that an unused link closes, in walking order: that link, and then the trusted links that
// lead from its `to` scan back to its `from` scan.
pub fn Layout.loop_closed_by(self, unused: Link) -> List<Link> {
  claim result.first() == unused and leads(result, unused.from, unused.from)
  claim every at in 1..result.size { @trusts(result[at]) }
  claim every link: Link { result.has(link) == @is_on_loop(link, unused) }
  claim @trusts(unused) or result.all_distinct(link => link)

  var outward: List<Link> = [unused], homeward = List<Link>()
  var ahead = copy unused.to, behind = copy unused.from
  while ahead != behind {
    invariant leads(outward, unused.from, ahead) and leads(homeward, unused.from, behind)
    invariant every at in 1..outward.size { @trusts(outward[at]) }
    invariant every link in homeward { @trusts(link) }
    invariant @trusts(unused)
      or (outward.all_distinct(link => link)
        and homeward.all_distinct(link => link)
        and every link in homeward { not outward.has(link) })

    // The rest of the loop is still between `ahead` and `behind`.
    invariant every link: Link {
      if outward.has(link) or homeward.has(link) {
        @is_on_loop(link, unused)
          and (link == unused or not (@relies_on(ahead, link) or @relies_on(behind, link)))
      } else {
        @is_on_loop(link, unused) == (@relies_on(ahead, link) != @relies_on(behind, link))
      }
    }

    proof only_deeper_scans_rely_on(self, ahead, behind)
    proof only_deeper_scans_rely_on(self, behind, ahead)
    if @placements[ahead].depth >= @placements[behind].depth {
      outward.push(@step_toward_origin(edit ahead))
    } else {
      homeward.push(@step_toward_origin(edit behind))
    }
  }

  proof paths_meet(outward, homeward, unused.from, ahead)
  outward + homeward.reversed()
}

fn Layout.step_toward_origin(self, edit scan: Scan) -> Link {
  claim @trusts(result) and result.touches(scan) and result.other_end(scan) == old scan
  claim @placements[old scan].via == result and not @relies_on(scan, result)
  claim every link: Link {
    @relies_on(old scan, link) == (link == result or @relies_on(scan, link))
  }

  link = @placements[scan].via else panic("a link's ends meet at their origin, or before it")
  proof only_deeper_scans_rely_on(self, scan, link.other_end(scan))
  scan = link.other_end(scan)
  link
}

// Journals with the same entries, in whatever order, give the same positions and the same
// conflicts.
pub proof fn order_of_arrival_is_ignored(a: Journal, b: Journal, tolerance: Distance) {
  require a.entries == b.entries
  claim if Layout.of(a, tolerance) returns first and Layout.of(b, tolerance) returns second {
    identical(first, second)
  }

  same_members_sorted(a.standing_links(), b.standing_links(), (x, y) => x.id < y.id)
  prove every scan: Scan { a.mentions(scan) == b.mentions(scan) }
  prove every scan in a.scans() { a.mentions(scan) and b.scans().has(scan) }
  same_members_sorted(a.scans(), b.scans(), (x, y) => x < y)
}

// The journals needn't be equal. They may have different retractions of one link, and one may never
// have had a link that the other has retracted.
pub proof fn same_links_give_same_positions(a: Journal, b: Journal, tolerance: Distance) {
  require every link: Link { a.is_standing(link) == b.is_standing(link) }
  claim if Layout.of(a, tolerance) returns first and Layout.of(b, tolerance) returns second {
    differ_only_in_lone_scans(first.placements, second.placements)
  }

  claim if Layout.of(a, tolerance) returns first and Layout.of(b, tolerance) returns second {
    first.links == second.links and first.conflicts == second.conflicts
  }

  same_members_sorted(a.standing_links(), b.standing_links(), (x, y) => x.id < y.id)
  if Layout.of(a, tolerance) returns first and Layout.of(b, tolerance) returns second {
    prove differ_only_in_lone_scans(first.placements, second.placements)
    same_conflicts(first.placements, second.placements, first.links, tolerance)
  }
}
