// A surge: twice the traffic that three threads can do, from callers that each give up after 100
// ms. The same traffic is sent under each way of shedding load.

part of main

// Each band comes with the time that it took.
locked port SurgeRenders = Pool<View, (Band, Duration)>

// Adds up the time of every band, whether or not anybody gets it.
locked port Spent = Stopwatch { add, reset }

type Stopwatch { total: Duration = 0s }

fn Stopwatch.add(edit self, time: Duration) { @total += time }

fn Stopwatch.reset(edit self) -> Duration { replace(edit @total, 0s) }

const surge_threads = 3
const surge_count = 6000
const deadline = 100ms

data Way {
  name: Text,
  load_limit: Load? = none,
  wait_limit: WaitLimit? = none,
  cut_short: Bool = false,
}

const ways: List<Way> = [
  Way { name: "deadlines" },
  Way { name: "load limit", load_limit: 12 },
  Way { name: "wait limit", wait_limit: 25ms },
  Way { name: "both limits", load_limit: 12, wait_limit: 25ms },
  Way { name: "cut short", cut_short: true },
  Way { name: "wait and cut", wait_limit: 25ms, cut_short: true },
]

// The response times of the requests that were answered, in order, and the time that all bands
// took.
data Toll { small: List<Duration>, large: List<Duration>, used: Duration, thrown_away: Duration }

fn compare_ways(volume: Volume) {
  with SurgeRenders = Pool<View, (Band, Duration)>.new(Table { rows: [] }), Spent = Stopwatch {} {
    cores.each(surge_threads + 1, core => {
      if core > 0 {
        return few_to_many.serve(
          SurgeRenders,
          (view, band) => timed(() => volume.render_band(view, band)),
        )
      }

      var rng = random.new(2)
      (demand, planned) = plan_from_samples(SurgeRenders, surge_threads, edit rng)
      SurgeRenders.set_table(planned)
      print_tolls(random_traffic(edit rng, demand, 2.0 * F64(surge_threads), surge_count))
      SurgeRenders.close()
    })
  }
}

fn timed(render_band: fn() -> Band) -> (Band, Duration) {
  start = Clock.monotonic()
  band = render_band()
  time = Clock.monotonic() - start
  Spent.add(time)
  (band, time)
}

fn print_tolls(traffic: [Arrival]) {
  large = traffic.count(arrival => is_large(arrival.view))
  Console.print(
    "\nA surge of {traffic.size - large} small and {large} large requests, and those answered:"
  )
  Console.print(columns("", ["small", "median", "p99", "large", "median", "p99", "thrown away"]))
  for way in ways {
    toll = send_surge(way, traffic)
    share = toll.thrown_away.float_seconds() / (toll.used + toll.thrown_away).float_seconds()
    cells = response_cells(toll.small) + response_cells(toll.large)
    Console.print(columns(way.name, cells + ["{(100.0 * share).to_fixed(0)}%"]))
  }
}

fn is_large(view: View) -> Bool { view.size > 128 }

fn response_cells(responses: [Duration]) -> List<Text> {
  if responses.is_empty() { return ["0", "-", "-"] }
  ["{responses.size}", in_ms(percentile(responses, 500)), in_ms(percentile(responses, 990))]
}

// Each deadline and response counts from when its request was due.
fn send_surge(way: Way, traffic: [Arrival]) -> Toll {
  SurgeRenders.set_load_limit(way.load_limit)
  SurgeRenders.set_wait_limit(way.wait_limit)
  _ = Spent.reset()
  start = Clock.monotonic() + 100ms
  answers = tasks.map(traffic, arrival => {
    (view, due) = (arrival.view, start + arrival.after)
    _ = Timer.sleep(due - Clock.monotonic())
    reply = tasks.limit_waits(
      due + deadline - Clock.monotonic(),
      () => few_to_many.call(SurgeRenders, view, view.bands(), cut_short: way.cut_short),
    ) catch _ {
      return none
    }

    some((Clock.monotonic() - due, 1us * reply.parts.sum(part => part.1.micros())))
  })

  // The requests that were abandoned may still be running.
  while SurgeRenders.load() > 0 and tasks.sleep(1ms) is :woke {}
  var toll = Toll { small: [], large: [], used: 0s, thrown_away: 0s }
  for at, answer in answers {
    (response, time) = answer else continue
    edit responses = if is_large(traffic[at].view) { toll.large } else { toll.small }
    responses.push(response)
    toll.used += time
  }

  toll.small.sort()
  toll.large.sort()
  toll.thrown_away = Spent.reset() - toll.used
  toll
}
