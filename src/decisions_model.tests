// Draws decisions about jumbled records, and compares the reports with a model that edits the
// records by hand.
import random
import unicode
import server/scenarios { run_command, write_file }
import ./barn { BarnRow, line_of }
import ./decisions { suggestions_in }
import ./jumble { Jumble, Tag }
import ./main { with_tool }
import ./records { date_text }
import ./reports { mentions, without_line_numbers }

// A decision about one of the rows. If `is_misdated`, it may well name none.
data Choice { pick: u8, word: Word, is_to: Bool, tag: Tag, is_misdated: Bool }
type Word = accept | reject | void

// A barn with some rows entered again, and what the manager decides about it.
data Round { jumble: Jumble, repeats: Repeats, choices: List<Choice> }

// Suggestions slow with the square of one tag's records, so thousands of copies would take minutes.
type Repeats = List<u8> where it.size <= 30

// One row of the decisions, and the index of the record that it's about, if there is one.
data Decided { row: BarnRow, word: Word, is_to: Bool, tag: Text, at: Int? }

fn Round.rows(self) -> List<BarnRow> {
  var rows = @jumble.rows()
  for pick in @repeats {
    if not rows.is_empty() { rows.push(copy rows[pick % rows.size]) }
  }

  rows
}

fn says_the_same(a: BarnRow, b: BarnRow) -> Bool {
  (a.day, a.sow, a.kind.word, a.to) == (b.day, b.sow, b.kind.word, b.to)
    and (a.piglets == b.piglets or not a.kind.counts_piglets)
}

// Works out by hand which record each choice is about. It leaves out those that would be refused.
fn Round.decided(self, rows: [BarnRow]) -> List<Decided> {
  var all = List<Decided>(), taken = List<Int>()
  drawn = @rows()
  if drawn.is_empty() { return [] }
  for choice in @choices {
    var row = drawn[choice.pick % drawn.size]
    if choice.is_misdated and choice.pick % 2 == 0 { row.day += 1 }
    if choice.word is not :void and [row.sow, row.to].has(choice.tag.text) { continue }
    var at = rows.find_where(each => says_the_same(each, row))
    if at is not none and choice.word is not :reject {
      var free = List<Int>()
      for i, each in rows {
        if says_the_same(each, row) and not taken.has(i) { free.push(i) }
      }

      first = free.first() else continue
      taken.push(first)
      at = first
    }

    is_to = choice.is_to and not row.to.is_empty()
    all.push(Decided { row, word: choice.word, is_to, tag: choice.tag.text, at })
  }

  all
}

fn decisions_csv(decided: [Decided]) -> Text {
  lines = barn.to_csv(decided.map(it => it.row)).lines().map(line => "{line}")
  var text = "{lines[0]},column,tag,decision\n"
  for at, it in decided {
    text.add("{lines[at + 1]},{if it.is_to { "to" } else { "sow" }},{it.tag},{it.word.name}\n")
  }

  text
}

fn edited_by_hand(rows: [BarnRow], decided: [Decided]) -> Text {
  var edited = copy rows
  for it in decided {
    if it.word is :accept and it.at is some(at) {
      if it.is_to { edited[at].to = it.tag } else { edited[at].sow = it.tag }
    }
  }

  var lines = barn.to_csv(edited).lines().map(line => "{line}")
  for it in decided {
    if it.word is :void and it.at is some(at) { lines[at + 1] = "" }
  }

  lines.join("\n")
}

fn Round.report(self, command: Str, rows: [BarnRow], decided: Str) -> Text {
  write_file("decisions.csv", decided)
  @jumble.report("{command} --decisions decisions.csv", rows)
}

// Words a decision as the reports do, unless they leave it out.
fn Decided.words(self, line: Int) -> Text? {
  what = "'{mentions(@row, line)[0].words}'"
  at = @at else return "{what} matches no record (decisions line {line})"
  written = if @is_to { @row.to } else { @row.sow }
  match @word {
    :accept => "{what} corrected from {written} to {@tag} (line {line_of(at)})"
    :void => "{what} voided (line {line_of(at)})"
    :reject => none
  }
}

fn listed(decided: [Decided]) -> List<(Decided, Text)> {
  var found = List<(Decided, Text)>()
  for at, it in decided {
    if it.words(line_of(at)) is some(words) { found.push((it, words)) }
  }

  found.sorted_by(((it, _)) => it.row.day)
}

fn with_decisions_table(problems: Str, decided: [Decided]) -> Text {
  if listed(decided).is_empty() { return problems }
  var rows: List<List<Text>> = [["Sow", "Date", "Decision"]]
  for (it, words) in listed(decided) { rows.push([it.row.sow, date_text(it.row.day), words]) }
  "{problems}\n{unicode.format_table(rows, [:left, :right])}"
}

fn with_decisions_blocks(history: Str, decided: [Decided]) -> Text {
  if history.is_empty() { return "" }
  sows = history.trim_suffix("\n").split_text("\n\n").map(sow => {
    tag = sow.words().get(1) else panic("a history begins with the tag")
    hers = listed(decided).filter(((it, _)) => {
      it.at is not none
        and ([it.row.sow, it.row.to].has(tag) or (it.word is :accept and it.tag == tag))
    })

    lines = hers.map(((it, words)) => "     {date_text(it.row.day)}  {words}\n")
    if hers.is_empty() { "{sow}\n" } else { "{sow}\n  Decisions\n{lines.join("")}" }
  })

  sows.join("\n")
}

fn without_suggestions(report: Str) -> Text { report.cut_text("\nSuggested tag corrections").0 }

test "each report is that of the records as edited by hand, and tells of the decisions" (
  round: Round,
) with scenarios {
  with_tool(() => {
    rows = round.rows()
    decided = round.decided(rows)
    [corrected, voided] = [Word.accept, :void].map(word => {
      decided.count(it => it.word == word and it.at is not none)
    }) else panic("two counts")

    unmatched = decided.count(it => it.at is none)
    counts = "Decisions: {corrected} corrected, {voided} voided, {unmatched} unmatched"
    write_file("edited.csv", edited_by_hand(rows, decided))
    options = "--ranges farm.csv --on {date_text(round.jumble.report_day())}"
    for command in ["history", "litters", "idle", "overdue", "problems"] {
      report = round.report(command, rows, decisions_csv(decided))
      by_hand = run_command("{command} edited.csv {options}").stdout
      (heading, some(body)) = by_hand.cut_text("\n\n") else panic("a report has a heading")
      told = match command {
        "history" => with_decisions_blocks(body, decided)
        "problems" => with_decisions_table(without_suggestions(body), decided)
        else => "{body}"
      }

      expect without_suggestions(report) == "{heading}\n{counts}\n\n{told}"
    }
  })
}

test "nothing is suggested that was rejected, or for a record that was accepted" (round: Round)
    with scenarios {
  with_tool(() => {
    rows = round.rows()
    decided = round.decided(rows)
    for suggestion in suggestions_in(round.report("problems", rows, decisions_csv(decided))) {
      [line, column, _, tag] = suggestion.words().list() else panic("four words")
      at = (line.to_int() else panic("a line")) - line_of(0)
      expect not decided.any(it => match it.word {
        :accept | :void => it.at == at
        :reject =>
          says_the_same(it.row, rows[at]) and it.is_to == (column == "to") and it.tag == tag
      })
    }
  })
}

test "the same decisions give the same reports, whatever the order of the records" (
  round: Round,
  seed: u64,
) with scenarios {
  with_tool(() => {
    decided = decisions_csv(round.decided(round.rows()))
    var shuffled = round.rows(), rng = random.new(seed)
    rng.shuffle(edit shuffled)
    for command in ["history", "litters", "idle", "overdue", "problems"] {
      expect without_line_numbers(round.report(command, shuffled, decided))
        == without_line_numbers(round.report(command, round.rows(), decided))
    }
  })
}

test "corrected copies give the same problems, whether they come before or after the originals" (
  jumble: Jumble,
  repeats: Repeats,
) with scenarios {
  with_tool(() => {
    round = Round { jumble, repeats, choices: [] }
    own = jumble.rows()
    again = round.rows()[own.size..].map(row => {
      Decided {
        row: BarnRow { ..row, sow: "99" },
        word: :accept,
        is_to: false,
        tag: row.sow,
        at: none,
      }
    })

    copies = again.map(it => it.row)
    expect without_line_numbers(round.report("problems", own + copies, decisions_csv(again)))
      == without_line_numbers(round.report("problems", copies + own, decisions_csv(again)))
  })
}

test "the next round's file has what problems suggests, and unedited it changes no report" (
  round: Round,
) with scenarios {
  with_tool(() => {
    rows = round.rows()
    decided = round.decided(rows)
    problems = round.report("problems", rows, decisions_csv(decided))
    file = round.report("decisions", rows, decisions_csv(decided))
    expect round.report("problems", rows, file) == problems
    expect round.report("decisions", rows, file) == file

    proposed = suggestions_in(problems).map(suggestion => {
      [line, column, _, tag] = suggestion.words().list() else panic("four words")
      row = rows[(line.to_int() else panic("a line")) - line_of(0)]
      piglets = if row.kind.counts_piglets { "{row.piglets}" } else { "" }
      "{date_text(row.day)},{row.sow},{row.kind.word},{piglets},{row.to},,{column},{tag},"
    })

    expect file.lines()[1 + decided.size..].map(line => "{line.cut_last(',').0}") == proposed
  })
}
