// Chooses which links in doubt to measure again, so that every reported loop gets a task. A loop is
// named by its position among the layout's conflicts.
import ./journal { Link }

// A link in doubt, and the reported loops that it's on, in order.
pub data Suspect { link: Link, loops: List<Size> }

// Any one of the links could be why all of the loops miss.
pub data Task { loops: List<Size>, links: List<Link> }

// Each task comes from the first suspect that's on the most loops that have no task yet. A round
// finds all the tasks of one size, so n loops take no more than √(2n) rounds.
pub fn choose_tasks(suspects: [Suspect]) -> List<Task> {
  var tasks = List<Task>(), assigned = Set<Size>()
  loop {
    most = suspects.map(suspect => suspect.loops.count(at => not assigned.has(at))).max() else 0
    if most == 0 { return tasks }

    // No suspect is on more than `most`, so any that's on all of a group's loops is in that group.
    leaders = suspects.filter(suspect => suspect.loops.count(at => not assigned.has(at)) == most)
    for loops, group in leaders.group_by(
      suspect => suspect.loops.filter(at => not assigned.has(at))
    ) {
      if loops.any(at => assigned.has(at)) { continue }
      assigned.extend(loops)
      tasks.push(Task { loops, links: group.map(suspect => copy suspect.link) })
    }
  }
}
