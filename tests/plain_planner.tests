// The planner as it was before it was tuned. It sorts every sample, and works each mark out afresh.
// planner.tests checks that the two give the same tables, to the microsecond.

import ../helper_table { Ages, Load, Table, ThreadCount }
import ../planner { BadDemand, Demand, Goal }

// Returns a row for each load that leaves a thread free. A team size that has no measured speedup,
// or is no faster than a smaller one, is never planned for.
pub fn plan(demand: Demand, threads: ThreadCount, goal: Goal) -> Table fails BadDemand {
  if demand.durations.is_empty() { fail :no_durations }
  if demand.durations.find_where(time => time < 0s) is some(at) { fail :negative_duration(at) }
  if demand.speedups.find_where(x => not (x.is_finite() and x > 0.0)) is some(at) {
    fail :bad_speedup(at)
  }

  samples = Samples.new(demand.durations)
  var rows = List<Ages>()
  for load in 1..threads {
    // Each of the other requests holds a thread.
    teams = useful_teams(demand.speedups.first_items(threads - load))
    row = Row.new(load, goal.busy * F64(threads), teams)
    rows.push(row.ages(row.best_marks(samples, goal)))
  }

  Table { rows }
}

// The samples' work in rising order. `totals[i]` adds up the first `i`.
type Samples { work: List<F64>, totals: List<F64> }

fn Samples.new(durations: [Duration]) -> Samples {
  var micros = durations.map(time => time.micros()), totals: List<F64> = [0.0]
  micros.sort_by_int(time => time)
  for at, time in micros { totals.push(totals[at] + F64(time)) }
  Samples { work: micros.map(time => F64(time)), totals }
}

fn Samples.longest(self) -> F64 { @work[@work.size - 1] }

// Returns the work that all of the samples do before they reach a mark.
fn Samples.work_before(self, mark: F64) -> F64 {
  shorter = @work.partition_point(work => work < mark)
  @totals[shorter] + mark * F64(@work.size - shorter)
}

// Returns the earliest mark that at most `count` samples go past.
fn Samples.mark_passed_by(self, count: F64) -> F64 {
  if count >= F64(@work.size) { return 0.0 }
  @work[@work.size - 1 - (count.floor().to_int() else panic("the count is under the size"))]
}

// `pace` is the time that a team takes for each unit of work.
type Team { helpers: Size, pace: F64 }

const alone = Team { helpers: 0, pace: 1.0 }

// Returns the teams that are faster than every smaller one.
fn useful_teams(speedups: [F64]) -> List<Team> {
  var teams = List<Team>(), best = alone.pace
  for at, speedup in speedups {
    if 1.0 / speedup >= best { continue }
    best = 1.0 / speedup
    teams.push(Team { helpers: at + 1, pace: best })
  }

  teams
}

// `price` is the budget that a step uses for each unit of time that it saves one request.
type Step { team: Team, price: F64 }

type Row { load: Load, budget: F64, steps: List<Step> }

// Each step is to the cheapest of the larger teams, so a team that's poor value is passed over, and
// the prices never fall.
fn Row.new(load: Load, budget: F64, teams: [Team]) -> Row {
  var row = Row { load, budget, steps: [] }, last = Step { team: alone, price: 0.0 }, from = 0
  while teams[from..].find_min_by(team => row.price(last.team, team)) is some(offset) {
    team = teams[from + offset]
    last = Step { team, price: max(row.price(last.team, team), last.price) }
    row.steps.push(last)
    from += offset + 1
  }

  row
}

// Returns how far over the budget a team goes, in thread time for each unit of work.
fn Row.excess(self, team: Team) -> F64 { (F64(@load * (team.helpers + 1)) - @budget) * team.pace }

fn Row.price(self, from: Team, to: Team) -> F64 {
  (@excess(to) - @excess(from)) / (from.pace - to.pace)
}

fn Row.is_in_budget(self, samples: Samples, marks: [F64]) -> Bool {
  var excess = 0.0, done = 0.0, team = alone
  for at, mark in marks {
    reached = samples.work_before(mark)
    excess += (reached - done) * @excess(team)
    (done, team) = (reached, @steps[at].team)
  }

  excess + (samples.work_before(samples.longest()) - done) * @excess(team) <= 0.0
}

// Returns a mark for each step. A step that the budget can't pay for is put at the longest sample,
// where it costs the samples nothing, and still helps a request that outlasts them all.
fn Row.best_marks(self, samples: Samples, goal: Goal) -> List<F64> {
  earliest = F64(goal.earliest.micros())
  latest = max(samples.longest(), earliest)
  tail = goal.tail * F64(samples.work.size)
  var lean = List.filled(@steps.size, latest), rich = List.filled(@steps.size, earliest)
  if @is_in_budget(samples, rich) { return rich }

  // Positive floats are in the order of their bits, so this ends with two that are neighbors.
  var low: u64 = 0, high = F64.infinity().bits()
  while high - low > 1 {
    middle = low + (high - low) / 2
    marks = @steps.map(step => {
      // This is how many requests the step can be bought for, at this cost.
      count = F64.from_bits(middle) / step.price
      if count >= tail { max(samples.mark_passed_by(count), earliest) } else { latest }
    })

    if @is_in_budget(samples, marks) {
      (low, lean) = (middle, marks)
    } else {
      (high, rich) = (middle, marks)
    }
  }

  @spend_the_rest(samples, lean, rich)
}

// A mark jumps from one sample to another as the cost rises. Everything between `lean` and `rich`
// is equally good value, so this goes as far toward `rich` as the budget allows.
fn Row.spend_the_rest(self, samples: Samples, lean: [F64], rich: [F64]) -> List<F64> {
  var best = copy lean, share = 0.0, stride = 1.0
  while stride > F64.epsilon() {
    stride /= 2.0
    marks = List.filled_by(lean.size, at => lean[at] + (rich[at] - lean[at]) * (share + stride))
    if @is_in_budget(samples, marks) { (best, share) = (marks, share + stride) }
  }

  best
}

// Turns marks into ages. Each is rounded up, since an earlier helper would go over the budget.
fn Row.ages(self, marks: [F64]) -> Ages {
  var ages = List<Duration>(), age = 0s, done = 0.0, team = alone
  for at, mark in marks {
    // Rounding may have put a mark just before an equal one.
    time = (max(mark - done, 0.0) * team.pace).ceil().to_int() else panic("it's a sample's at most")
    age += 1us * time
    (done, team) = (mark, @steps[at].team)
    ages.grow_to(team.helpers, age)
  }

  ages
}
