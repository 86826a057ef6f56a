// A made-up farm that's run a day at a time. It writes the records that its workers would, and
// keeps the true story beside them, for tests to compare with what is rebuilt.
import random
import ./herd { Herd }
import ./idle { Activity }
import ./overdue { Task }
import ./ranges { Range, Ranges }
import ./records { Day, Kind, date_text }

// A sow whose litter ends on this day or later is sold.
const last_breeding_day = 600

// Every sow has left by this day.
pub const long_after = 5000

// One line of the records.
pub data BarnRow { day: Day, sow: Text, kind: Kind, piglets: Int = 0, to: Text = "" }

// The line on which `to_csv` puts the row at an index.
pub fn line_of(at: Int) -> Int { at + 2 }

pub fn to_csv(rows: [BarnRow]) -> Text {
  var text = "date,sow,event,piglets,to\n"
  for row in rows {
    text.add("{date_text(row.day)},{row.sow},{row.kind.word},{row.piglets},{row.to}\n")
  }

  text
}

// Nobody can tell which mating of a heat took.
pub data TrueBirth { day: Day, heat: List<Day> }

pub data TrueLitter {
  start: Day,
  is_fostered: Bool = false,
  born: Int = 0,
  nursing: Int = 0,
  weaned: Int = 0,
  dead: Int = 0,
  received: List<(Int, Text)> = [],  // how many piglets, and the other sow
  moved: List<(Int, Text)> = [],
  rows: List<Int> = [],  // the indexes of the rows that are about it
}

// From this day on, she was doing this.
pub data TrueSpell { start: Day, activity: Activity }

// What the manager would expect of her next, counted from one day and due by another.
pub data TrueWait { task: Task, since: Day, due: Day }

pub type Action =
  | enter
  | mate
  | mate_again
  | check
  | abort
  | give_birth
  | wean
  | foster
  | leave
  | gone

pub data TrueSow {
  tag: Text,
  next: Action = :enter,
  next_day: Day,
  heat: List<Day> = [],  // the days of the matings in her latest heat
  births: List<TrueBirth> = [],
  litters: List<TrueLitter> = [],
  spells: List<TrueSpell> = [],
  wait: TrueWait? = none,
  left: Day? = none,
}

fn TrueSow.plan(edit self, action: Action, day: Day) {
  @next = action
  @next_day = day
}

fn TrueSow.litter(self) -> edit TrueLitter { @litters[@litters.size - 1] }

fn TrueSow.begin(edit self, activity: Activity, day: Day) {
  @spells.push(TrueSpell { start: day, activity })
}

// What she has been doing turns out to have been something else.
fn TrueSow.turn_out(edit self, activity: Activity) { @spells[@spells.size - 1].activity = activity }

pub data Draw {
  seed: u64,
  has_own_ranges: Bool = false,
  is_simple: Bool = false,  // each heat has one mating, and no worker is late
}

pub data Barn {
  rng: random.Rng,
  is_simple: Bool,
  ranges: Ranges = Ranges {},
  today: Day = -1,
  sows: List<TrueSow> = [],
  rows: List<BarnRow> = [],
}

// The tags are consecutive, so each is similar to many others.
pub fn Barn.new(draw: Draw, sows: Int) -> Barn {
  var barn = Barn { rng: random.new(draw.seed), is_simple: draw.is_simple }
  if draw.has_own_ranges { barn.ranges = barn.own_ranges() }
  for number in 0..sows {
    next_day = barn.roll(0, 40)
    barn.sows.push(TrueSow { tag: "{100 + number}", next_day })
  }

  barn
}

pub fn Barn.roll(edit self, low: Int, high: Int) -> Int { low + @rng.below(high - low + 1) }

fn Barn.one_in(edit self, odds: Int) -> Bool { @roll(1, odds) == 1 }

fn Barn.days_in(edit self, range: Range) -> Int { @roll(range.min, range.max) }

fn Barn.range(edit self, low: Int, high: Int, widest: Int) -> Range {
  shortest = @roll(low, high)
  Range { min: shortest, max: shortest + @roll(0, widest) }
}

// These go from the early weaning of an intensive farm to the eight weeks of an organic one.
fn Barn.own_ranges(edit self) -> Ranges {
  Ranges {
    entry_to_mating: @range(0, 20, widest: 60),
    heat: @range(0, 0, widest: 4),
    return_to_heat: @range(17, 20, widest: 8),
    pregnancy_check: @range(18, 30, widest: 20),
    pregnancy: @range(105, 114, widest: 12),
    nursing: @range(10, 42, widest: 14),
    weaning_to_mating: @range(0, 5, widest: 10),
  }
}

// The workers don't always keep to the farm's ranges.
fn Barn.days_or_late(edit self, range: Range) -> Int {
  if not @is_simple and @one_in(4) { range.max + @roll(1, 15) } else { @days_in(range) }
}

fn Barn.expect_within(edit self, at: Int, task: Task, range: Range) {
  @sows[at].wait = TrueWait { task, since: @today, due: @today + range.max }
}

fn Barn.write(edit self, at: Int, kind: Kind, piglets: Int = 0, to: Str = "") {
  @rows.push(BarnRow { day: @today, sow: @sows[at].tag, kind, piglets, to })
}

// Notes that the last row is about a sow's present litter.
fn Barn.note_row(edit self, at: Int) { @sows[at].litter().rows.push(@rows.size - 1) }

fn Barn.plan_in(edit self, at: Int, action: Action, days: Int) {
  @sows[at].plan(action, @today + days)
}

fn Barn.enter(edit self, at: Int) {
  @write(at, :entry)
  @sows[at].begin(:after_entry, @today)
  @expect_within(at, :first_mating, @ranges.entry_to_mating)
  @plan_in(at, :mate, @days_or_late(@ranges.entry_to_mating))
}

fn Barn.mate(edit self, at: Int) {
  @write(at, :mating)
  if @sows[at].spells.last()?.activity == :pregnant { @sows[at].turn_out(:returned) }
  @sows[at].begin(:pregnant, @today)
  @sows[at].heat = [@today]
  @after_mating(at)
}

fn Barn.mate_again(edit self, at: Int) {
  @write(at, :mating)
  @sows[at].heat.push(@today)
  @after_mating(at)
}

fn Barn.after_mating(edit self, at: Int) {
  @expect_within(at, :check, @ranges.pregnancy_check)
  so_far = @today - @sows[at].heat[0]
  if not @is_simple and so_far < @ranges.heat.max and @one_in(2) {
    @plan_in(at, :mate_again, @roll(1, @ranges.heat.max - so_far))
  } else if @one_in(10) {
    @plan_in(at, :mate, @days_in(@ranges.return_to_heat) - so_far)
  } else {
    @plan_in(at, :check, @days_or_late(@ranges.pregnancy_check))
  }
}

fn Barn.lose(edit self, at: Int, kind: Kind, activity: Activity) {
  @write(at, kind)
  @sows[at].turn_out(activity)
  @expect_within(at, :mating_after_loss, @ranges.return_to_heat)
  @plan_in(at, :mate, @days_or_late(Range { min: 1, max: @ranges.return_to_heat.max }))
}

fn Barn.wait_for_birth(self, sow: TrueSow) -> TrueWait {
  mated = sow.heat.last() else panic("she was mated")
  TrueWait { task: :birth, since: mated, due: mated + @ranges.pregnancy.max }
}

fn Barn.check(edit self, at: Int) {
  if @one_in(18) { return @lose(at, :check_open, :checked_open) }
  @write(at, :check_pregnant)
  @sows[at].wait = @wait_for_birth(@sows[at])
  if @one_in(17) { return @plan_in(at, :abort, @roll(1, 30)) }
  days = @days_in(@ranges.pregnancy)
  conceived = @rng.choice(@sows[at].heat) else panic("she was mated")
  @sows[at].plan(:give_birth, conceived + days)
}

fn Barn.begin_litter(edit self, at: Int, take litter: TrueLitter) {
  @sows[at].litters.push(litter)
  @sows[at].begin(:nursing, @today)
  @expect_within(at, :weaning, @ranges.nursing)
  @plan_in(at, :wean, @days_in(@ranges.nursing))
}

fn Barn.end_litter(edit self, at: Int) {
  @sows[at].begin(:after_weaning, @today)
  @expect_within(at, :mating, @ranges.weaning_to_mating)
}

fn Barn.give_birth(edit self, at: Int) {
  born = @roll(8, 16)
  @write(at, :birth, born)
  edit sow = @sows[at]
  sow.births.push(TrueBirth { day: @today, heat: sow.heat })
  @begin_litter(at, TrueLitter { start: @today, born, nursing: born })
  @note_row(at)
}

fn Barn.wean_some(edit self, at: Int, kind: Kind, count: Int) {
  @write(at, kind, count)
  @note_row(at)
  @sows[at].litter().nursing -= count
  @sows[at].litter().weaned += count
}

fn Barn.rest(edit self, at: Int) {
  action: Action = if @today < last_breeding_day { :mate } else { :leave }
  @plan_in(at, action, @days_or_late(@ranges.weaning_to_mating))
}

fn Barn.wean(edit self, at: Int) {
  @wean_some(at, :weaning, @sows[at].litter().nursing)
  @end_litter(at)
  if @one_in(6) {
    @plan_in(at, :foster, @roll(0, @ranges.weaning_to_mating.max))
  } else {
    @rest(at)
  }
}

// She becomes a nurse sow, if another has a litter to give her all or part of.
fn Barn.foster(edit self, at: Int) {
  from = @rng.choice(@settled_litters()) else return @rest(at)
  all = @sows[from].litter().nursing
  count = if @one_in(2) { all } else { @roll(1, all) }
  @begin_litter(at, TrueLitter { start: @today, is_fostered: true })
  @transfer(from, at, count)
  if count == all {
    @end_litter(from)
    @rest(from)
  }
}

fn Barn.leave(edit self, at: Int) {
  @write(at, :removal)
  edit sow = @sows[at]
  sow.turn_out(:before_removal)
  sow.wait = none
  sow.left = @today
  sow.next = :gone
}

fn Barn.act(edit self, at: Int) {
  match @sows[at].next {
    :enter => @enter(at)
    :mate => @mate(at)
    :mate_again => @mate_again(at)
    :check => @check(at)
    :abort => @lose(at, :abortion, :lost)
    :give_birth => @give_birth(at)
    :wean => @wean(at)
    :foster => @foster(at)
    :leave => @leave(at)
    :gone => panic("a sow that has left does nothing")
  }
}

fn Barn.transfer(edit self, from: Int, to: Int, count: Int) {
  giver = @sows[from].tag
  taker = @sows[to].tag
  @write(from, :moved_out, count, taker)
  @note_row(from)
  @note_row(to)
  @sows[from].litter().nursing -= count
  @sows[from].litter().moved.push((count, taker))
  @sows[to].litter().nursing += count
  @sows[to].litter().received.push((count, giver))
  if edit @sows[to].wait is some(wait) { wait.due = @today + @ranges.nursing.max }
}

// Returns the sows that are nursing. It leaves out one that both weaned and became a nurse sow
// today, since no record could say which of her two litters a piglet had left.
fn Barn.settled_litters(self) -> List<Int> {
  var nursing = List<Int>()
  for at, sow in @sows {
    has_weaned = sow.spells.last_where(spell => spell.activity is :after_weaning)?.start == @today
    if sow.next is :wean and not has_weaned { nursing.push(at) }
  }

  nursing
}

// Now and then, a few piglets die, are weaned early or are moved to another litter.
fn Barn.tend_litters(edit self) {
  nursing = @settled_litters()
  for at in nursing {
    luck = @roll(1, 70)
    count = @roll(1, 3)
    if count >= @sows[at].litter().nursing { continue }
    if luck == 1 {
      @write(at, :piglet_death, count)
      @note_row(at)
      @sows[at].litter().nursing -= count
      @sows[at].litter().dead += count
    } else if luck == 2 {
      @wean_some(at, :part_weaning, count)
    } else if luck == 3 and @rng.choice(nursing.filter(other => other != at)) is some(to) {
      @transfer(at, to, count)
    }
  }
}

// Runs the farm to the end of a day.
pub fn Barn.run_until(edit self, last: Day) {
  while @today < last and @sows.any(sow => sow.left is none) {
    @today += 1
    while @sows.find_where(sow => sow.left is none and sow.next_day == @today) is some(at) {
      @act(at)
    }

    @tend_litters()
  }

  @today = last
}

// Reads the records and the ranges, as the command does.
pub fn Barn.herd(self) -> Herd {
  Herd(records.parse(to_csv(@rows)), ranges.parse(@ranges.to_csv()), @today)
}

// The days that a sow really spent on an activity, from a day until today.
pub fn Barn.days_of(self, sow: TrueSow, activity: Activity, from: Day = 0) -> Int {
  var days = 0
  for at, spell in sow.spells {
    end = sow.spells.get(at + 1)?.start else sow.left else @today
    if spell.activity == activity { days += max(end - max(spell.start, from), 0) }
  }

  days
}

// Who is late on a day, if nothing more is done until then. Those who are latest come first.
pub fn Barn.late_on(self, day: Day) -> List<(Text, TrueWait)> {
  var late = List<(Text, TrueWait)>()
  for sow in @sows {
    var wait = sow.wait else continue
    if wait.task is :check and @wait_for_birth(sow).due < day { wait = @wait_for_birth(sow) }
    if wait.due < day { late.push((sow.tag, wait)) }
  }

  late.sorted_by(((_, wait)) => wait.due)
}
