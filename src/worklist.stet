// Chooses which links in doubt to measure again, so that every reported loop gets a task. A loop is
// named by its position among the layout's conflicts.
part proofs/worklist

import ./journal { Link }

// A link in doubt, and the reported loops that it's on, in order.
pub data Suspect { link: Link, loops: List<Size> }

// Any one of the links could be why all of the loops miss.
pub data Task { loops: List<Size>, links: List<Link> }

pub spec fn has_task(tasks: [Task], at: Int) -> Bool {
  any task in tasks { task.loops.has(at) }
}

pub spec fn share_no_loop(tasks: [Task]) -> Bool {
  every j in 0..tasks.size {
    every i in 0..j {
      every at in tasks[j].loops { not tasks[i].loops.has(at) }
    }
  }
}

pub spec fn Suspect.is_on_all(self, loops: [Size]) -> Bool {
  every at in loops { @loops.has(at) }
}

// The task has a loop and a link, and its links are all the suspects that are on all of its loops.
pub spec fn Task.fits(self, suspects: [Suspect]) -> Bool {
  @loops.size > 0
    and @links.size > 0
    and (every link in @links {
      any suspect in suspects { suspect.link == link and suspect.is_on_all(@loops) }
    })
    and every suspect in suspects {
      if suspect.is_on_all(@loops) { @links.has(suspect.link) }
    }
}

// Each task comes from the first suspect that's on the most loops that have no task yet. A round
// finds all the tasks of one size, so n loops take no more than √(2n) rounds.
pub fn choose_tasks(suspects: [Suspect]) -> List<Task> {
  proved require every suspect in suspects { suspect.loops.strictly_sorted((a, b) => a < b) }
  claim every suspect in suspects {
    every at in suspect.loops { has_task(result, at) }
  }

  claim share_no_loop(result) and every task in result { task.fits(suspects) }
  claim starts_with_most(result, suspects)

  var tasks = List<Task>(), assigned = Set<Size>()
  loop {
    invariant every at: Size { assigned.has(at) == has_task(tasks, at) }
    invariant share_no_loop(tasks) and every task in tasks { task.fits(suspects) }
    invariant starts_with_most(tasks, suspects)

    candidates = largest_tasks(suspects, assigned)
    if candidates.is_empty() { return tasks }
    for candidate in candidates {
      if candidate.loops.any(at => assigned.has(at)) { continue }
      assigned.extend(candidate.loops)
      tasks.push(candidate)
    }
  }
}

pub spec fn starts_with_most(tasks: [Task], suspects: [Suspect]) -> Bool {
  if tasks.first() is some(first) { first.is_largest(suspects) } else { true }
}

pub spec fn Task.is_largest(self, suspects: [Suspect]) -> Bool {
  @loops.all_distinct(at => at) and every suspect in suspects { suspect.loops.size <= @loops.size }
}

// The tasks that could come next, in order of their first links. They can share loops.
fn largest_tasks(suspects: [Suspect], assigned: Set<Size>) -> List<Task> {
  proved require every suspect in suspects { suspect.loops.strictly_sorted((a, b) => a < b) }
  claim every task in result { task.fits(suspects) }
  claim if result.is_empty() {
    every suspect in suspects {
      every at in suspect.loops { assigned.has(at) }
    }
  }

  claim if (every at: Size { not assigned.has(at) }) {
    every task in result { task.is_largest(suspects) }
  }

  most = suspects.map(suspect => suspect.count_waiting(assigned)).max() else 0
  prove every suspect in suspects { suspect.waiting(assigned).size <= most }
  if most == 0 { return [] }

  // No suspect is on more than `most`, so any that's on all of a group's loops is in that group.
  leaders = suspects.filter(suspect => suspect.count_waiting(assigned) == most)
  var tasks = List<Task>()
  for loops, group in leaders.group_by(suspect => suspect.waiting(assigned)) {
    invariant every task in tasks {
      task.fits(suspects) and task.loops.size == most and task.loops.all_distinct(at => at)
    }

    prove every suspect in group { leaders.has(suspect) and suspect.waiting(assigned) == loops }
    prove group[0].waiting(assigned) == loops and loops.size == most
    prove every suspect in suspects {
      if suspect.is_on_all(loops) { group.has(suspect) }
    } by {
      no_larger_superset(loops, suspect.waiting(assigned))
      prove leaders.has(suspect)
    }

    tasks.push(Task { loops, links: group.map(suspect => copy suspect.link) })
  }

  tasks
}

// Those of its loops that have no task yet.
fn Suspect.waiting(self, assigned: Set<Size>) -> List<Size> {
  claim every at: Size { result.has(at) == (@loops.has(at) and not assigned.has(at)) }
  claim if @loops.strictly_sorted((a, b) => a < b) { result.strictly_sorted((a, b) => a < b) }

  @loops.filter(at => not assigned.has(at))
}

// Every round counts for every suspect, so this makes no list.
fn Suspect.count_waiting(self, assigned: Set<Size>) -> Int {
  claim result == @waiting(assigned).size

  @loops.count(at => not assigned.has(at))
}
