// Why the tasks that are chosen from the links in doubt cover every reported loop.
part of audit

// An unused link is on no loop but its own, so every reported loop has a suspect.
proof fn closing_link_is_in_doubt(layout: Layout, at: Size) {
  require at < layout.conflicts.size
  claim is_in_doubt(layout, layout.conflicts[at].link)

  link = layout.conflicts[at].link
  prove every scan: Scan { not layout.relies_on(scan, link) } by {
    only_trusted_links_are_relied_on(layout, scan, link)
  }
}

proof fn tasks_cover_the_loops(layout: Layout, suspects: [Suspect], tasks: [Task]) {
  require are_suspects_among(suspects, layout.links, layout)
  require every suspect in suspects {
    every at in suspect.loops { has_task(tasks, at) }
  }

  require share_no_loop(tasks) and starts_with_most(tasks, suspects)
  require every task in tasks { task.fits(suspects) }
  claim cover_reported_loops(tasks, layout)
  claim every link in layout.links {
    if could_explain_all(layout, link) { tasks.size <= 1 }
  }

  prove every at, conflict in layout.conflicts { has_task(tasks, at) } by {
    closing_link_is_in_doubt(layout, at)
    prove any suspect in suspects { suspect.link == conflict.link and suspect.loops.has(at) }
  }

  prove every task in tasks {
    every at in task.loops { at < layout.conflicts.size }
  }

  prove every suspect in suspects {
    if could_explain_all(layout, suspect.link) { tasks.size <= 1 }
  } by {
    one_suspect_makes_one_task(suspects, tasks, suspect)
  }
}
