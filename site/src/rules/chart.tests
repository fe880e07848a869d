import ./sketches { row }

test "a watcher is compared with the beat before, and the first beat follows the last" {
  expect find_clash(row(".*......"), row("*......."), :copies) is none
  expect find_clash(row(".*......"), row("*......."), :swaps) == 0
  expect find_clash(row("o......."), row(".......*"), :copies) == 7
}

test "blinks on the same beat say nothing about each other" {
  for habit in Habit.all {
    expect find_clash(row("*.o.*.o."), row("o.o.*.*."), habit) is none
  }
}

test "blinks are carried both ways, into blanks only" {
  (watcher, target) = (row("*..o...."), row("*o*....."))
  expect carried_forward(watcher, target, :copies) == row("**oo....")
  expect carried_forward(watcher, target, :swaps) == row("*o*o....")
  expect carried_back(watcher, target, :copies) == row("*o*....*")
  expect carried_back(watcher, target, :swaps) == row("*o*....o")
}

test "known blinks are counted, dark or lit" {
  expect count_known([row("*..o...."), row("*o*.....")]) == 5
}
