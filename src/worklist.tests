import ./geometry { Offset }
import ./samples { amal }

// Takes the loops of links 1, 2 and so on, and gives each task's loops and its links' numbers.
fn chosen(loops: [List<Size>]) -> List<(List<Size>, List<Int>)> {
  suspects = List.filled_by(loops.size, at => {
    Suspect {
      link: Link { id: amal(at + 1), from: "a", to: "b", offset: Offset {} },
      loops: loops[at],
    }
  })

  choose_tasks(suspects).map(task => (copy task.loops, task.links.map(link => Int(link.id.number))))
}

expect chosen([]).is_empty()

test "the link on the most loops goes first, and ties go to the first link" {
  expect chosen([[3], [0], [1, 2]]) == [([1, 2], [3]), ([3], [1]), ([0], [2])]
}

test "a task lists the links that are on all of its loops, and no other" {
  expect chosen([[0], [0, 1], [1], [0, 1]]) == [([0, 1], [2, 4])]
}

test "loops that have a task no longer count" {
  expect chosen([[0, 1, 2], [1, 2, 3], [4, 5], [3]])
    == [([0, 1, 2], [1]), ([4, 5], [3]), ([3], [2, 4])]
}

test "a link that's passed over can be in a later task" {
  expect chosen([[0, 1], [1, 2], [2, 3], [3, 4]]) == [([0, 1], [1]), ([2, 3], [3]), ([4], [4])]
}
