import ./helpers { brief, events }

// Returns each birth's day and its mating's, and then the findings. ~ marks an inferred birth.
fn outcome(script: Str, ranges: Ranges = Ranges {}) -> List<Text> {
  var found = List<Finding>()
  links = find(events(script), none, ranges, edit found).map(birth => {
    mark = if birth.record() is none { "~" } else { "" }
    mated = birth.mating.map(mating => "{mating.day}") else "none"
    "{mark}{birth.day} from {mated}"
  })

  links + brief(found)
}

test "both ends of the pregnancy range are allowed, and nothing beyond them" {
  expect outcome("0 mating; 109 birth") == ["109 from none"]
  expect outcome("0 mating; 110 birth") == ["110 from 0"]
  expect outcome("0 mating; 120 birth") == ["120 from 0"]
  expect outcome("0 mating; 121 birth") == ["121 from none"]
  expect outcome("0 mating; 121 birth", Ranges { pregnancy: Range { min: 121, max: 121 } })
    == ["121 from 0"]
}

test "the mating that fits is linked, whether or not it's the latest" {
  expect outcome("0 mating; 21 mating; 136 birth") == ["136 from 21"]
  expect outcome("0 mating; 21 mating; 115 birth") == ["115 from 0"]
}

test "of two matings that fit, one that no loss follows wins, then the typical, then the first" {
  expect outcome("0 mating; 5 mating; 116 birth") == ["116 from 0"]
  expect outcome("0 mating; 5 mating; 119 birth") == ["119 from 5"]
  expect outcome("0 mating; 6 mating; 118 birth") == ["118 from 0"]
  expect outcome("0 mating; 3 abortion; 5 mating; 116 birth") == ["116 from 5"]
}

test "a mating has one birth, however wide the range" {
  expect outcome("0 mating; 50 birth; 150 birth", Ranges { pregnancy: Range { min: 40, max: 200 } })
    == ["50 from 0", "150 from none"]
}

test "a mating on the day of one birth may lead to the next" {
  expect outcome("0 birth 9; 0 moved_out 9; 0 mating; 115 birth") == ["0 from none", "115 from 0"]
}

test "a stray birth doesn't displace the real one" {
  expect outcome("0 mating; 60 birth; 115 birth") == ["115 from 0", "near_another_birth [2, 3]"]
  expect outcome("60 birth; 115 birth; 136 weaning")
    == ["115 from none", "near_another_birth [1, 2]"]
}

test "piglets show a birth that wasn't recorded" {
  expect outcome("0 mating; 140 weaning 9") == ["~115 from 0"]
  expect outcome("0 mating; 2 mating; 111 piglet_death 1; 135 weaning 9") == ["~111 from 0"]
  expect outcome("140 weaning 9") == ["~114 from none"]
  expect outcome("0 mating; 28 check_open; 170 weaning 9") == ["~144 from none"]
}

test "piglets under the tag of a pregnant or an empty sow show no birth" {
  expect outcome("0 mating; 80 weaning 9").is_empty()
  expect outcome("0 mating; 21 mating; 130 weaning 9").is_empty()
  expect outcome("0 mating; 60 abortion; 140 weaning 9").is_empty()
}

test "a nurse sow's piglets show no birth, however long she goes on nursing" {
  nursed = "35 weaning 9; 45 moved_in 8; 80 weaning 8; 85 moved_in 7"
  expect outcome("0 birth 9; {nursed}; 111 piglet_death 1") == ["0 from none"]
  expect outcome("{nursed}; 120 weaning 7; 125 moved_in 6") == ["~9 from none"]
  expect outcome("0 birth 9; {nursed}; 121 piglet_death 1") == ["0 from none", "~121 from none"]

  organic = Ranges { nursing: Range { min: 42, max: 56 } }
  expect outcome("0 birth 9; 56 weaning 9; 57 moved_in 8; 110 piglet_death 1", organic)
    == ["0 from none"]
}

test "a stray birth doesn't hide the piglets that show a real one" {
  expect outcome("-115 mating; 0 birth; 25 weaning; 30 mating; 109 birth; 141 piglet_death 1")
    == ["0 from -115", "~141 from 30", "near_another_birth [5, 2]"]
}

test "a check that's overruled or too soon neither hides a birth nor shows one" {
  overruled = "0 mating; 24 check_open; 31 check_pregnant"
  expect outcome("{overruled}; 140 weaning 9") == ["~115 from 0"]
  expect outcome("{overruled}; 145 mating") == ["~115 from 0"]
  expect outcome("0 mating; 20 check_open; 140 weaning 9") == ["~115 from 0"]
  expect outcome("0 mating; 21 check_open; 140 weaning 9").is_empty()
  expect outcome("0 mating; 20 check_pregnant; 145 mating").is_empty()
  expect outcome("0 mating; 3 check_open; 5 mating; 116 birth") == ["116 from 0"]
}

test "an open check on the day of a pregnant one hides no birth" {
  expect outcome("0 mating; 28 check_open; 28 check_pregnant; 140 weaning 9") == ["~115 from 0"]
}

test "a mating a whole cycle after a checked pregnancy shows a birth" {
  expect outcome("0 mating; 28 check_pregnant; 145 mating") == ["~115 from 0"]
  expect outcome("0 mating; 145 mating").is_empty()
  expect outcome("0 mating; 28 check_pregnant; 125 mating").is_empty()
}
