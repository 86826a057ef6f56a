import server/scenarios { run_command, write_file }
import ./helpers { LitterChange, events, farm_on }
import ./main { printed_lines, with_tool }
import ./ranges { Ranges }

fn spent(script: Str, today: Day, from: Day? = none) -> Text {
  farm = farm_on(today)
  spells(cycles.assemble(events(script), farm).animals[0], farm, from)
    .map(spell => "{spell.days} {spell.activity.name}")
    .join(", ")
}

const two_cycles = "0 entry; 20 mating; 41 mating; 156 birth 9; 180 weaning 9; 185 mating"

test "the days of an ordinary life" {
  expect spent(two_cycles, 200)
    == "20 after_entry, 21 returned, 115 pregnant, 24 nursing, 5 after_weaning, 15 pregnant"
}

test "a period counts only its own days" {
  expect spent(two_cycles, 200, from: 170) == "10 nursing, 5 after_weaning, 15 pregnant"
  expect spent(two_cycles, 200, from: -50) == spent(two_cycles, 200)
  expect spent("0 entry; 9 removal", 200, from: 10) == ""
}

test "a failed mating is charged with every day until the next one" {
  expect spent("0 mating; 28 check_open; 42 mating", 50) == "42 checked_open, 8 pregnant"
  expect spent("0 mating; 60 abortion; 70 removal", 99) == "70 lost"
  expect spent("0 mating; 28 check_pregnant; 63 mating", 63) == "63 lost"
  expect spent("0 mating", 130) == "130 no_birth"
  expect spent("0 mating; 50 removal", 130) == "50 left_mated"
}

test "the days before an unmated sow leaves have their own cause" {
  expect spent("0 entry; 30 removal", 99) == "30 before_removal"
  expect spent("0 birth 9; 21 weaning 9; 30 removal", 99) == "21 nursing, 9 before_removal"
  expect spent("0 birth 9; 2 removal; 3 moved_out 9", 99) == "2 nursing"
}

test "a nurse sow isn't idle, and a forgotten litter doesn't nurse for ever" {
  expect spent("0 birth 9; 21 weaning 9; 22 moved_in 8; 40 weaning 8", 44)
    == "21 nursing, 1 after_weaning, 18 nursing, 4 after_weaning"
  expect spent("0 birth 9", 50) == "35 nursing, 15 weaning_overdue"
}

test "a sow with no piglets left isn't nursing, whatever is recorded of that litter later" {
  expect spent("0 birth 9; 1 piglet_death 9; 10 moved_in 8", 15)
    == "1 nursing, 9 after_weaning, 5 nursing"
  expect spent("0 birth 9; 2 moved_out 9; 21 weaning 0", 21) == "2 nursing, 19 after_weaning"

  // The weaning shows that she did have piglets, and that a count is wrong.
  expect spent("0 birth 2; 2 moved_out 2; 21 weaning 10", 21) == "21 nursing"
}

test "days before her entry, or her first record, aren't counted" {
  expect spent("0 mating; 40 entry", 50) == "10 pregnant"
  expect spent("21 weaning 9; 26 mating", 30) == "5 after_weaning, 4 pregnant"
}

test "a day on which she's both nursing and mated is counted once" {
  expect spent("0 birth 9; 15 mating; 25 weaning 9; 130 birth 9", 130) == "25 nursing, 105 pregnant"
}

// What happens to a litter on one day. No more piglets leave than she has.
data LitterDay { received: u8, lost: u8, how: Loss }

type Loss = LitterChange where it is not :received

test "she's nursing on just those days that she ends with piglets" (
  born: u8,
  days: List<LitterDay?>,
) {
  var count = Int(born % 4), script = "0 birth {count}", nursed = 0
  until = min(days.size, Ranges {}.nursing.max)
  for day, care in days[..until] {
    if care is some(LitterDay { received, lost, how }) {
      gone = min(Int(lost % 8), count + received % 3)
      if received % 3 > 0 { script.add("; {day} moved_in {received % 3}") }
      script.add("; {day} {how.kind.name} {gone}")
      count += Int(received % 3) - gone
    }

    if count > 0 { nursed += 1 }
  }

  farm = farm_on(until)
  animal = cycles.assemble(events(script), farm).animals[0]
  expect days_of(spells(animal, farm, none), :nursing) == nursed
}

test "idle gives each cause its days, its share and its sows, with the largest first"
    with scenarios {
  with_tool(() => {
    write_file(
      "x",
      """
        date,sow,event,piglets,to,boar
        2026-01-01,11,mating,,,
        2026-01-29,11,check-open,,,
        2026-02-10,11,removal,,,
        2026-01-01,22,entry,,,
        2026-01-11,22,mating,,,
        2026-01-01,33,mating,,,
        2026-02-20,33,removal,,,
        2026-01-01,44,entry,,,
        2026-01-31,44,removal,,,
        2026-04-01,55,birth,10,,
        2026-04-02,55,piglet-death,1,,
        """,
    )
    expect run_command("idle x --on 2026-06-01") == printed_lines("""
      Idle days, as of 2026-06-01, by the default ranges

      Cause                             Days   Share  Sows
      mated, but no birth                141   42.5%     1
      mated, but left before the birth    50   15.1%     1
      checked not pregnant                40   12.0%     1
      not mated, until she left           30    9.0%     1
      weaning overdue                     26    7.8%     1
      entry to first mating               10    3.0%     1

      idle in all                        297   89.5%
      pregnant, or presumed so             0    0.0%
      nursing                             35   10.5%
      in the herd                        332  100.0%
      """)
  })
}
