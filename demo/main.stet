// An imaging service. It measures some past requests, plans a table, and then sends the same
// traffic under three tables to compare them. Last comes a surge. Given a file name, it also saves
// a view as a PGM.

import cores
import few_to_many { Demand, Load, Pool, Table, ThreadCount, WaitLimit }
import io
import random
import tasks
import ./scan { Band, View, Volume }

part surge

locked port Renders = Pool<View, Band>

const sample_count = 300
const request_count = 2000

data Arrival { view: View, after: Duration }
data Timing { response: Duration, queue: Duration }

fn main() {
  volume = Volume.new()
  threads = min(cores.count(), 255)
  with Renders = Pool<View, Band>.new(Table { rows: [] }) {
    // Core 0 makes the requests, and mostly waits. The others are the pool's.
    cores.each(threads + 1, core => {
      if core > 0 {
        return few_to_many.serve(Renders, (view, band) => volume.render_band(view, band))
      }

      if Env.args() is [file] { save_view(View { size: 512, angle: 0.6 }, "{file}") }
      compare_tables(threads)
      Renders.close()
    })
  }

  compare_ways(volume)
}

fn render(view: View) -> List<u8> {
  few_to_many.call(Renders, view, view.bands()).parts.flatten()
}

fn save_view(view: View, file: Path) {
  io.save(file, concat(["P5 {view.size} {view.size} 255\n", render(view)]))
}

fn compare_tables(threads: ThreadCount) {
  var rng = random.new(1)
  (demand, planned) = plan_from_samples(Renders, threads, edit rng)
  Console.print("Speedups with helpers: {demand.speedups.map(x => x.to_fixed(2)).join(", ")}")
  Console.print("{planned}")

  all_at_once = Table { rows: List.filled(threads, List.filled(threads - 1, 0s)) }
  for percent in [30, 70] {
    traffic = random_traffic(edit rng, demand, F64(threads * percent) / 100.0, request_count)
    Console.print("\n{columns("{percent}% busy", ["median", "p99", "p99.9", "mean queue"])}")
    send_traffic("one thread", Table { rows: [] }, traffic)
    send_traffic("all at once", all_at_once, traffic)
    send_traffic("few to many", planned, traffic)
  }
}

// Times some random views on a quiet pool, and returns that demand and a table for it.
fn plan_from_samples<Part: Owned>(
  pool: port Pool<View, Part>,
  threads: ThreadCount,
  edit rng: random.Rng,
) -> (Demand, Table) {
  samples = List.filled_by(sample_count, _ => random_view(edit rng))
  demand = few_to_many.measure(pool, threads, samples, view => view.bands())
  planned = few_to_many.plan(demand, threads)
  (demand, planned)
}

// Most views are thumbnails, and a few are large.
fn random_view(edit rng: random.Rng) -> View {
  size = match rng.below(100) {
    0..=84 => rng.between(24, 40)
    85..=96 => rng.between(64, 128)
    else => rng.between(224, 320)
  }

  View { size, angle: F32(rng.float() * 6.28) }
}

// Requests arrive at random, often enough to keep this many threads busy on average.
fn random_traffic(
  edit rng: random.Rng,
  demand: Demand,
  busy_threads: F64,
  count: Size,
) -> List<Arrival> {
  gap = mean(demand.durations).float_seconds() / busy_threads
  var seconds = 0.0
  List.filled_by(count, _ => {
    seconds -= gap * (1.0 - rng.float()).ln()
    after = Duration.from_float_seconds(seconds) else panic("the traffic lasts for seconds")
    Arrival { view: random_view(edit rng), after }
  })
}

// Sends the requests under this table, and prints a row of their response times. Each is timed from
// when its request was due, so a late sender hides no delay.
fn send_traffic(name: Str, table: Table, traffic: [Arrival]) {
  Renders.set_table(table)
  start = Clock.monotonic() + 100ms
  timings = tasks.map(traffic, arrival => {
    _ = Timer.sleep(start + arrival.after - Clock.monotonic())
    reply = few_to_many.call(Renders, arrival.view, arrival.view.bands())
    Timing { response: Clock.monotonic() - (start + arrival.after), queue: reply.queue_time }
  })

  responses = timings.map(timing => timing.response).sorted()
  percentiles = [500, 990, 999].map(per_mille => percentile(responses, per_mille))
  shown = percentiles + [mean(timings.map(timing => timing.queue))]
  Console.print(columns(name, shown.map(in_ms)))
}

fn percentile(sorted: [Duration], per_mille: Int) -> Duration {
  sorted[sorted.size * per_mille / 1000]
}

fn in_ms(time: Duration) -> Text { "{(F64(time.micros()) / 1000.0).to_fixed(2)} ms" }

fn mean(times: [Duration]) -> Duration { 1us * times.sum(time => time.micros()) / times.size }

fn columns(name: Str, cells: [Text]) -> Text {
  name.pad_end(12) + cells.map(cell => cell.pad_start(12)).join("")
}
