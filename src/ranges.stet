// How many days each stage of a cycle may take on this farm.
import ./sheet { BadRow, Row }

pub type Days = Int where 0 <= it <= 65_535

// Both ends are allowed.
pub data Range { min: Days, max: Days } where min <= max

pub fn Range.allows(self, days: Int) -> Bool { @min <= days <= @max }

// The length to assume when a date has to be estimated.
pub fn Range.typical(self) -> Days { (@min + @max) / 2 }

pub fn Range.describe(self) -> Text { "{@min} to {@max} days" }

pub data Ranges {
  entry_to_mating: Range = Range { min: 0, max: 60 },
  heat: Range = Range { min: 0, max: 3 },
  return_to_heat: Range = Range { min: 18, max: 24 },
  pregnancy_check: Range = Range { min: 21, max: 35 },
  pregnancy: Range = Range { min: 110, max: 120 },
  nursing: Range = Range { min: 18, max: 35 },
  weaning_to_mating: Range = Range { min: 3, max: 10 },
} where pregnancy.min >= 1

table Stage         | word: Str           | meaning: Str {
  entry_to_mating   | "entry-to-mating"   | "from joining the herd to the first mating"
  heat              | "heat"              | "matings up to max days after the first count as one"
  return_to_heat    | "return-to-heat"    | "from a failed mating to the next heat"
  pregnancy_check   | "pregnancy-check"   | "from mating to the pregnancy check"
  pregnancy         | "pregnancy"         | "from mating to birth"
  nursing           | "nursing"           | "from birth to weaning"
  weaning_to_mating | "weaning-to-mating" | "from weaning to the next mating"
}

fn Ranges.of_stage(self, stage: Stage) -> edit Range {
  match stage {
    :entry_to_mating => @entry_to_mating
    :heat => @heat
    :return_to_heat => @return_to_heat
    :pregnancy_check => @pregnancy_check
    :pregnancy => @pregnancy
    :nursing => @nursing
    :weaning_to_mating => @weaning_to_mating
  }
}

fn stage_named(word: Str) -> Stage? { Stage.all.first_where(each => each.word == word) }

fn read_stage(row: Row) -> Stage {
  word = row.keyword("stage")
  stage_named(word) else {
    known = Stage.all.map(each => each.word).join(", ")
    fail BadRow { reason: "unknown stage '{word}' (the stages are {known})" }
  }
}

// A range with a slip still has its stage and a cell for its min, or else both its numbers.
fn looks_like_range(row: Row) -> Bool {
  has_stage = stage_named(sheet.as_keyword(row.cell("stage"))) is not none
  has_numbers = ["min", "max"].all(column => row.cell(column).to_int() is not none)
  (has_stage and row.reaches("min")) or has_numbers
}

// A stage that the file leaves out keeps its default.
pub fn parse(text: Str) -> Ranges {
  var ranges = Ranges {}, seen = List<Stage>()
  sheet.each_row(text, ["stage", "min", "max"], [], looks_like_range, row => {
    stage = read_stage(row)
    if seen.has(stage) { fail BadRow { reason: "{stage.word} is given twice" } }
    seen.push(stage)
    shortest = row.number("min")
    longest = row.number("max")
    if shortest > longest { fail BadRow { reason: "min is above max" } }
    if stage is :pregnancy and shortest == 0 {
      fail BadRow { reason: "a pregnancy takes at least a day" }
    }

    edit range = ranges.of_stage(stage)
    range = Range { min: shortest, max: longest }
  })

  ranges
}

// Writes a file that `parse` reads.
pub fn Ranges.to_csv(self) -> Text {
  var text = "stage,min,max,meaning\n"
  for stage in Stage.all {
    range = @of_stage(stage)
    text.add("{stage.word},{range.min},{range.max},{stage.meaning}\n")
  }

  text
}
