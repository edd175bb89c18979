// Why a task has all the suspects that are on its loops, and why one suspect can explain them all.
// Both come from counting loops.
part of worklist

proof fn no_larger_superset(some_loops: [Size], all_loops: [Size]) {
  require some_loops.strictly_sorted((a, b) => a < b) and all_loops.strictly_sorted((a, b) => a < b)
  require all_loops.size <= some_loops.size and every at in some_loops { all_loops.has(at) }
  claim some_loops == all_loops

  pigeonhole(some_loops, at => at, all_loops)
  same_members_sorted(some_loops, all_loops, (a, b) => a < b)
}

// If one suspect is on every loop, the first task takes them all.
pub proof fn one_suspect_makes_one_task(suspects: [Suspect], tasks: [Task], common: Suspect) {
  require share_no_loop(tasks) and starts_with_most(tasks, suspects) and suspects.has(common)
  require every task in tasks { task.loops.size > 0 and common.is_on_all(task.loops) }
  claim tasks.size <= 1

  if tasks.size > 1 { pigeonhole(tasks[0].loops, at => at, common.loops) }
}
