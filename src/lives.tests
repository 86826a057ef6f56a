import ./helpers { brief, events }

// Returns each animal's lines, and then the findings.
fn outcome(script: Str) -> List<Text> {
  var found = List<Finding>()
  animals = split(events(script), Ranges {}, edit found).map(life => {
    entry = life.entry?.line else 0
    removal = life.removal?.line else 0
    "{entry} {findings.lines_of(life.events)} {removal}"
  })

  animals + brief(found)
}

test "an entry after a removal is a new animal" {
  expect outcome("0 entry; 9 mating; 50 removal; 60 entry; 70 mating; 95 check_pregnant")
    == ["1 [2] 3", "4 [5, 6] 0"]
}

test "only her piglets have records after a sow has left" {
  expect outcome("0 birth 9; 2 removal; 37 moved_out 9; 38 weaning 9; 159 mating; 176 removal")
    == ["0 [1, 3] 2", "after_removal [4]", "after_removal [5]", "after_removal [6, 2]"]
}

test "a removal is set aside if her records go on" {
  expect outcome("0 mating; 90 removal; 115 birth 9; 136 weaning 9")
    == ["0 [1, 3, 4] 0", "still_in_herd [2]"]
  expect outcome("0 mating; 9 removal; 28 check_pregnant; 115 birth 9")
    == ["0 [1, 3, 4] 0", "still_in_herd [2]"]
  expect outcome("0 removal; 120 mating; 240 birth 9") == ["0 [2, 3] 0", "still_in_herd [1]"]
  expect outcome("0 removal; 121 mating; 149 check_pregnant")
    == ["0 [] 1", "after_removal [2]", "after_removal [3]"]
}

test "a misfiled removal early in a pregnancy doesn't end her records for good" {
  expect outcome("0 mating; 21 check_pregnant; 22 removal; 117 birth 9; 145 weaning 9")
    == ["0 [1, 2, 4, 5] 0", "still_in_herd [3]"]
}

test "a sow may arrive pregnant, but can't arrive twice" {
  expect outcome("0 mating; 40 entry; 50 entry") == ["2 [1] 0", "already_in_herd [3, 1]"]
}

test "an entry long after her last record shows a removal that wasn't recorded" {
  expect outcome("0 weaning 9; 120 entry") == ["0 [1] 0", "already_in_herd [2, 1]"]
  expect outcome("0 weaning 9; 121 entry") == ["0 [1] 0", "2 [] 0", "unrecorded removal 0 [1, 2]"]
}
