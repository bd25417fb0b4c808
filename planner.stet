// Builds a table from sample durations and measured speedups.
//
// Each load has its own row. With `load` requests in the pool, each can have on average
// `budget / load` threads over its life. The row spends that where it most shortens the slowest
// requests, which is on the late part of the long ones.
//
// The planner thinks in *work*, which is time on one thread, in microseconds. A row is a series of
// *steps*, each to a larger team, and each taken at a *mark*: when a request has done that much
// work. Moving a mark earlier costs more and more, since more requests reach it, while the gain to
// the slowest few stays the same. So the problem is convex, and the best row is the one in which
// every step is bought down to the same cost for each unit of gain. Bisection finds that cost, so
// there's no search over rows, and no grid of ages.

import ./helper_table { Ages, Load, Table, ThreadCount }
import ./samples { Samples }

pub data Demand {
  // How long past requests took on one thread, in any order.
  durations: List<Duration>,
  // How many times as fast a long request runs with one helper, with two, and so on.
  speedups: List<F64>,
}

pub type Share = F64 where 0.0 < it <= 1.0

pub data Goal {
  // The table minimizes the mean time of this share of the requests, the slowest ones.
  tail: Share = 0.01,
  // The share of the pool's threads that the table may plan to keep busy.
  busy: Share = 1.0,
  // No request gains a helper before this age. Waking a thread takes tens of microseconds, so a
  // quicker request has nothing to gain.
  earliest: Duration = 250us,
} where earliest >= 0s

// The number is a position in the list.
pub type BadDemand = no_durations | negative_duration(Int) | bad_speedup(Int)

BadDemand is Shown {
  fn text(self) -> Text {
    match self {
      :no_durations => "there are no sample durations"
      :negative_duration(at) => "duration {at} is negative"
      :bad_speedup(at) => "speedup {at} isn't a finite number above zero"
    }
  }
}

// Returns a row for each load that leaves a thread free. A team size that has no measured speedup,
// or is no faster than a smaller one, is never planned for.
pub fn plan(demand: Demand, threads: ThreadCount, goal: Goal) -> Table fails BadDemand {
  if demand.durations.is_empty() { fail :no_durations }
  samples = Samples.of(demand.durations) else fail :negative_duration(
    demand.durations.find_where(time => time < 0s) else panic("one is")
  )

  if demand.speedups.find_where(x => not (x.is_finite() and x > 0.0)) is some(at) {
    fail :bad_speedup(at)
  }

  var rows = List<Ages>()
  for load in 1..threads {
    // Each of the other requests holds a thread.
    teams = useful_teams(demand.speedups.first_items(threads - load))
    row = Row.new(load, goal.busy * F64(threads), teams)
    rows.push(row.ages(row.best_marks(samples, goal)))
  }

  Table { rows }
}

// `pace` is the time that a team takes for each unit of work.
type Team { helpers: Size, pace: F64 }

const alone = Team { helpers: 0, pace: 1.0 }

// Returns the teams that are faster than every smaller one.
fn useful_teams(speedups: [F64]) -> List<Team> {
  var teams = List<Team>(), best = alone.pace
  for at, speedup in speedups {
    if 1.0 / speedup >= best { continue }
    best = 1.0 / speedup
    teams.push(Team { helpers: at + 1, pace: best })
  }

  teams
}

// `price` is the budget that a step uses for each unit of time that it saves one request.
type Step { team: Team, price: F64 }

type Row { load: Load, budget: F64, steps: List<Step> }

// Each step is to the cheapest of the larger teams, so a team that's poor value is passed over, and
// the prices never fall.
fn Row.new(load: Load, budget: F64, teams: [Team]) -> Row {
  var row = Row { load, budget, steps: [] }, last = Step { team: alone, price: 0.0 }, from = 0
  while teams[from..].find_min_by(team => row.price(last.team, team)) is some(offset) {
    team = teams[from + offset]
    last = Step { team, price: max(row.price(last.team, team), last.price) }
    row.steps.push(last)
    from += offset + 1
  }

  row
}

// Returns how far over the budget a team goes, in thread time for each unit of work.
fn Row.excess(self, team: Team) -> F64 { (F64(@load * (team.helpers + 1)) - @budget) * team.pace }

fn Row.price(self, from: Team, to: Team) -> F64 {
  (@excess(to) - @excess(from)) / (from.pace - to.pace)
}

// A mark, and the work that all of the samples do before they reach it. That takes a search to
// find, and most marks stay put from one try to the next.
type Point { mark: F64, reached: F64 }

fn Point.at(mark: F64, samples: Samples) -> Point {
  Point { mark, reached: samples.work_before(mark) }
}

fn Row.is_in_budget(self, points: [Point], all_work: F64) -> Bool {
  var excess = 0.0, done = 0.0, team = alone
  for at, point in points {
    excess += (point.reached - done) * @excess(team)
    (done, team) = (point.reached, @steps[at].team)
  }

  excess + (all_work - done) * @excess(team) <= 0.0
}

// Returns a mark for each step. A step that the budget can't pay for is put at the longest sample,
// where it costs the samples nothing, and still helps a request that outlasts them all.
fn Row.best_marks(self, samples: Samples, goal: Goal) -> List<Point> {
  earliest = F64(goal.earliest.micros())
  longest = samples.longest()
  latest = max(longest, earliest)
  all_work = samples.work_before(longest)
  tail = goal.tail * F64(samples.size)
  var rich = List.filled(@steps.size, Point.at(earliest, samples))
  if @is_in_budget(rich, all_work) { return rich }
  var lean = List.filled(@steps.size, Point.at(latest, samples)), trial = copy lean

  // Positive floats are in the order of their bits, so this ends with two that are neighbors.
  var low: u64 = 0, high = F64.infinity().bits()
  while high - low > 1 {
    middle = low + (high - low) / 2
    for at, step in @steps {
      // A mark never gets later as the cost rises, so one that's the same at both ends is settled.
      trial[at] = lean[at]
      if lean[at].mark == rich[at].mark { continue }

      // This is how many requests the step can be bought for, at this cost.
      count = F64.from_bits(middle) / step.price
      mark = if count >= tail { max(samples.mark_passed_by(count), earliest) } else { latest }
      if mark == lean[at].mark { continue }
      trial[at] = if mark == rich[at].mark { rich[at] } else { Point.at(mark, samples) }
    }

    if @is_in_budget(trial, all_work) {
      low = middle
      swap(edit lean, edit trial)
    } else {
      high = middle
      swap(edit rich, edit trial)
    }
  }

  @spend_the_rest(samples, lean, rich, all_work)
}

// A mark jumps from one sample to another as the cost rises. Everything between `lean` and `rich`
// is equally good value, so this goes as far toward `rich` as the budget allows.
fn Row.spend_the_rest(
  self,
  samples: Samples,
  lean: [Point],
  rich: [Point],
  all_work: F64,
) -> List<Point> {
  var best = copy lean, trial = copy lean, share = 0.0, stride = 1.0
  while stride > F64.epsilon() {
    stride /= 2.0
    for at, from in lean {
      if from.mark == rich[at].mark { continue }
      mark = from.mark + (rich[at].mark - from.mark) * (share + stride)

      // Steps that have the same price move together.
      trial[at] = if at > 0 and trial[at - 1].mark == mark {
        trial[at - 1]
      } else {
        Point.at(mark, samples)
      }
    }

    if @is_in_budget(trial, all_work) {
      share += stride
      swap(edit best, edit trial)
    }
  }

  best
}

// Turns marks into ages. Each is rounded up, since an earlier helper would go over the budget.
fn Row.ages(self, points: [Point]) -> Ages {
  var ages = List<Duration>(), age = 0s, done = 0.0, team = alone
  for at, Point { mark, .. } in points {
    // Rounding may have put a mark just before an equal one.
    time = (max(mark - done, 0.0) * team.pace).ceil().to_int() else panic("it's a sample's at most")
    age += 1us * time
    (done, team) = (mark, @steps[at].team)
    ages.grow_to(team.helpers, age)
  }

  ages
}
