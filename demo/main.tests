import sim
import ../tests/serving { run }

test "a view from the pool is the one that a single thread draws" {
  set_time_limit(120s)
  volume = Volume.new()
  view = View { size: 18, angle: 0.6 }
  pixels = with Renders = Pool<View, Band>.new(Table { rows: [[0s, 0s]] }) {
    run(Renders, 3, (job, band) => volume.render_band(job, band), () => render(view))
  }

  expect pixels == List.filled_by(5, band => volume.render_band(view, band)).flatten()
  expect pixels.size == 18 * 18 and pixels[0] == 0 and pixels[13 * 18 + 9] > 0
}

// On one thread, where a band takes 10 ms, the large view needs 400 ms and each small one 20 ms.
const small_surge = [
  Arrival { view: View { size: 8, angle: 0.0 }, after: 0ms },
  Arrival { view: View { size: 160, angle: 0.0 }, after: 5ms },
  Arrival { view: View { size: 8, angle: 0.0 }, after: 60ms },
]

test "a surge's toll has the answers, and all the time that nobody got" {
  sim.set_max_delay(0ms)
  (way, small, used, thrown_away) = each(
    (Way { name: "deadlines" }, 1, 20ms, 400ms),
    (Way { name: "load limit", load_limit: 1 }, 2, 40ms, 0ms),
    (Way { name: "wait limit", wait_limit: 10ms }, 2, 40ms, 0ms),
    (Way { name: "cut short", cut_short: true }, 2, 40ms, 90ms),
  )

  toll = with SurgeRenders = Pool<View, (Band, Duration)>.new(Table { rows: [] }),
      Spent = Stopwatch {} {
    run(SurgeRenders, 1, (_, _) => timed(slow_band), () => send_surge(way, small_surge))
  }

  expect toll.small.size == small and toll.small[0] == 20ms and toll.large.is_empty()
  expect toll.used == used and toll.thrown_away == thrown_away
}

fn slow_band() -> Band {
  _ = tasks.sleep(10ms)
  []
}
