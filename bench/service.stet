// Times a busy imaging service's traffic, and then two new plans. Given a number, it sends only
// that percentage of the requests.

import cores
import few_to_many { Demand, Pool, Table, ThreadCount }
import random
import tasks

data View { seed: u64, slices: Size }

locked port Renders = Pool<View, List<u8>>

// On a 2 GHz Xeon, this many of `render`'s steps take about a microsecond.
const steps_per_micro = 440

fn main() {
  percent = if Env.args() is [arg] { arg.to_int() else panic("give a percentage") } else { 100 }
  threads = min(cores.count(), 255)
  start = Clock.monotonic()
  with Renders = Pool<View, List<u8>>.new(Table { rows: [] }) {
    cores.each(threads + 1, core => {
      if core > 0 { return few_to_many.serve(Renders, render) }
      plan_from_jobs(threads)
      time_traffic(callers: 1, requests: 200 * percent)
      time_traffic(callers: 2, requests: 200 * percent)
      time_traffic(callers: 64, requests: 2000 * percent)
      Renders.close()
    })
  }

  time_plans()
  Console.print("the whole run: {(Clock.monotonic() - start).ms()} ms")
}

// Computes for 5 to 20 us, and returns 128 bytes.
fn render(view: View, slice: Int) -> List<u8> {
  var state = (view.seed +% u64(slice)) *% 0x9e37_79b9_7f4a_7c15
  for _ in 0..(5 + Int(state >> 60)) * steps_per_micro {
    state = (state ^ (state >> 29)) *% 0xbf58_476d_1ce4_e5b9
  }

  List.filled(128, u8.wrap(state))
}

fn random_view(edit rng: random.Rng) -> View {
  slices = match rng.below(100) {
    0..=84 => rng.between(4, 12)
    85..=98 => rng.between(30, 100)
    else => rng.between(1000, 4000)
  }

  View { seed: u64(rng.below(1 << 40)), slices }
}

fn plan_from_jobs(threads: ThreadCount) {
  var rng = random.new(1)
  jobs = List.filled_by(1000, _ => random_view(edit rng))
  start = Clock.monotonic()
  demand = few_to_many.measure(Renders, threads, jobs, view => view.slices)
  Renders.set_table(few_to_many.plan(demand, threads))
  Console.print("{Renders.table()}\nmeasured and planned in {(Clock.monotonic() - start).ms()} ms")
}

// Each caller sends its next request when it has its reply.
fn time_traffic(callers: Size, requests: Size) {
  start = Clock.monotonic()
  var responses = tasks
    .map_index(callers, caller => {
      var rng = random.new(u64(1000 * callers + caller))
      List.filled_by(requests / callers, _ => time_response(random_view(edit rng)))
    })
    .flatten()

  elapsed = Clock.monotonic() - start
  responses.sort()
  slowest = responses.last_items(responses.size.ceil_div(100))
  Console.print(
    "{callers.with_noun("caller", "callers")}: {elapsed.ms()} ms, "
      + "median {responses[responses.size / 2].micros()} us, "
      + "slowest 1% {slowest.sum(time => time.micros()) / slowest.size} us on average"
  )
}

fn time_response(view: View) -> Duration {
  start = Clock.monotonic()
  reply = few_to_many.call(Renders, view, view.slices)
  if reply.parts.sum(part => part.size) != 128 * view.slices { panic("the reply isn't whole") }
  Clock.monotonic() - start
}

fn time_plans() {
  var rng = random.new(2)
  demand = Demand {
    durations: List.filled_by(1_000_000, _ => {
      slices = random_view(edit rng).slices
      1us * rng.between(11 * slices, 14 * slices)
    }),
    speedups: List.filled_by(63, at => F64(at + 2).pow(0.8)),
  }

  for threads in [8, 64] {
    start = Clock.monotonic()
    rows = few_to_many.plan(demand, threads).rows.size
    Console.print("{rows} rows from a million samples: {(Clock.monotonic() - start).micros()} us")
  }
}
