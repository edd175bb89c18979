// Why the reported links depend only on the remaining links. Layouts with the same ones can still
// differ in their lone scans, but no link touches those.
part of layout

proof fn same_conflicts(a: Placements, b: Placements, links: [Link], tolerance: Distance) {
  require differ_only_in_lone_scans(a, b) and links.strictly_sorted((x, y) => x.id < y.id)
  require every link in links {
    share_frame(a, link.from, link.to) and share_frame(b, link.from, link.to)
  }

  claim if find_conflicts(a, links, tolerance) returns first
      and find_conflicts(b, links, tolerance) returns second {
    first == second
  }

  if find_conflicts(a, links, tolerance) returns first
      and find_conflicts(b, links, tolerance) returns second {
    prove every x in first {
      every y in second {
        if x.link == y.link { x == y }
      }
    }

    same_members_sorted(first, second, (x, y) => x.link.id < y.link.id)
  }
}
