// A synthetic scan of a head, and a ray caster that draws views of it, a band of rows at a time.

const side = 160
const rows_per_band = 4

// Densities, as the scan stores them.
const fluid: u8 = 20
const tissue: u8 = 120
const lesion: u8 = 200
const bone: u8 = 240

pub type Volume { densities: List<u8> } where densities.size == side * side * side

// A square picture, `size` pixels wide, taken from `angle` radians around the head.
pub data View { size: Size, angle: F32 }

// A band's rows, with one byte for each pixel.
pub type Band = List<u8>

// The volume reaches from -1 to 1 each way. The face looks along z, and y is up.
data Point { x: F32, y: F32, z: F32 }

pub fn Volume.new() -> Volume {
  Volume {
    densities: List.filled_by(side * side * side, at => phantom(Point {
      x: coordinate(at % side, side),
      y: coordinate(at / side % side, side),
      z: coordinate(at / (side * side), side),
    })),
  }
}

fn coordinate(cell: Int, cells: Int) -> F32 { (2.0 * F32(cell) + 1.0) / F32(cells) - 1.0 }

fn phantom(p: Point) -> u8 {
  depth = 1.0 - radius(p.x / 0.72, p.y / 0.8, p.z / 0.92)
  is_cut_away = p.x > 0.0 and p.y > -0.05 and p.z > -0.2
  if radius(p.x - 0.1, p.y - 0.2, p.z - 0.25) < 0.13 { return lesion }
  if depth < 0.0 or is_cut_away { return 0 }
  if radius(p.x.abs() - 0.27, p.y + 0.27, p.z - 0.8) < 0.15 { return 0 }  // The eye sockets.
  if depth < 0.08 { return bone }
  folds = (p.x * 23.0).sin() + (p.y * 19.0 + p.z * 7.0).sin() + (p.z * 21.0).sin()
  is_ventricle = radius((p.x.abs() - 0.14) / 0.1, p.y / 0.2, p.z / 0.45) < 1.0
  if depth < 0.12 or is_ventricle or (depth < 0.45 and folds.abs() < 0.25) { fluid } else { tissue }
}

fn radius(x: F32, y: F32, z: F32) -> F32 { (x * x + y * y + z * z).sqrt() }

pub fn View.bands(self) -> Size { @size.ceil_div(rows_per_band) }

pub fn Volume.render_band(self, view: View, band: Int) -> Band {
  var pixels = List<u8>()
  for row in band * rows_per_band..min((band + 1) * rows_per_band, view.size) {
    for column in 0..view.size {
      pixels.push(@cast_ray(view, coordinate(column, view.size), -coordinate(row, view.size)))
    }
  }

  pixels
}

// The camera looks down on the head a little. A pixel shows the first thing that its ray meets,
// brighter if it's dense or near.
fn Volume.cast_ray(self, view: View, right: F32, up: F32) -> u8 {
  (sin, cos) = (view.angle.sin(), view.angle.cos())
  for step in 0..side {
    near = -coordinate(step, side)
    ahead = near * 0.92 - up * 0.39
    density = @density_at(Point {
      x: right * cos + ahead * sin,
      y: up * 0.92 + near * 0.39,
      z: ahead * cos - right * sin,
    })

    if density > 0 {
      return u8(((F32(density) + 90.0) * (0.42 + 0.38 * near)).to_int_clamped(0, 255))
    }
  }

  0
}

fn Volume.density_at(self, p: Point) -> u8 {
  if p.x.abs() >= 1.0 or p.y.abs() >= 1.0 or p.z.abs() >= 1.0 { return 0 }
  @densities[(cell(p.z) * side + cell(p.y)) * side + cell(p.x)]
}

fn cell(coordinate: F32) -> Int {
  ((coordinate + 1.0) * F32(side / 2)).to_int_clamped(0, side - 1)
}
