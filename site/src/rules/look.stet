// The three things besides number that change how a square of rice looks.
import ./grain { GrainSize }

// From `low` to `high`, a grain's area doubles, and so does the area that grains are scattered
// over. The scatter doesn't depend on the square, since the widest one fits on the smallest square.
pub table Level | step: Int | half_length: Int | half_width: Int | radius: Int | half_side: Int {
  low           | -1        | 156              | 53              | 3323        | 5000
  middle        | 0         | 185              | 63              | 3952        | 5600
  high          | 1         | 220              | 75              | 4700        | 6250
}

pub type Feature = grain | spread | square

pub data Look { grain: Level, spread: Level, square: Level }

pub fn Look.level(self, feature: Feature) -> Level {
  match feature {
    :grain => @grain
    :spread => @spread
    :square => @square
  }
}

pub fn Look.grain_size(self) -> GrainSize {
  GrainSize { half_length: @grain.half_length, half_width: @grain.half_width }
}

pub fn Look.scatter_radius(self) -> Int { @spread.radius }

pub fn Look.half_side(self) -> Int { @square.half_side }

pub fn Look.opposite(self) -> Look {
  claim every feature: Feature { result.level(feature).step == -@level(feature).step }

  Look { grain: opposite(@grain), spread: opposite(@spread), square: opposite(@square) }
}

table opposite(level: Level) -> Level {
  :low    => :high
  :middle => :middle
  :high   => :low
}

// Each feature sets its own measure and no other, and a higher level makes it larger.
pub proof fn features_set_their_own_measures(a: Look, b: Look) {
  spec (first, second) = (a.grain_size(), b.grain_size())
  claim (a.level(:grain).step < b.level(:grain).step) == (first.half_length < second.half_length)
  claim (a.level(:grain).step < b.level(:grain).step) == (first.half_width < second.half_width)
  claim (a.level(:spread).step < b.level(:spread).step) == (a.scatter_radius() < b.scatter_radius())
  claim (a.level(:square).step < b.level(:square).step) == (a.half_side() < b.half_side())
}

// Otherwise a small square would cut a wide scatter short, and so change the spread.
pub proof fn every_scatter_fits_its_square(look: Look) {
  spec size = look.grain_size()
  claim look.scatter_radius() + size.half_length + size.half_width < look.half_side()
}

test "from low to high, the area of a grain and of a scatter both double" {
  (low, high) = (Level.low, Level.high)
  grains = F64(high.half_length * high.half_width) / F64(low.half_length * low.half_width)
  expect grains.is_near(2.0, 0.01)
  expect (F64(high.radius) / F64(low.radius)).powi(2).is_near(2.0, 0.01)
}
