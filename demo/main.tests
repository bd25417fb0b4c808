import ../tests/serving { run }

test "a view from the pool is the one that a single thread draws" {
  set_time_limit(120s)
  volume = Volume.new()
  view = View { size: 18, angle: 0.6 }
  pixels = with Renders = Pool<View, Band>.new(Table { rows: [[0s, 0s]] }) {
    run(Renders, 3, (job, band) => volume.render_band(job, band), () => render(view))
  }

  expect pixels == List.filled_by(5, band => volume.render_band(view, band)).flatten()
  expect pixels.size == 18 * 18 and pixels[0] == 0 and pixels[13 * 18 + 9] > 0
}
