// The rice on one square. Chance proposes where each grain lands, and a proved check decides.
import math { tau }
import random { Rng }
import ./grain { Grain, are_apart, scaled }
import ./look { Look }

// All the rice in the jar, which is twice the largest order.
pub const most_grains = 400

// If the scatter has no room after this many tries, the rice creeps outward, as a heap would.
const tries_within_scatter = 400
const most_tries = 4000

pub type Scatter { pub readonly look: Look, pub readonly grains: List<Grain> = [] }
  // Every grain lies fully visible: none touches another, and none crosses the square's edge.
  claim every later in 0..@grains.size {
    every earlier in 0..later { are_apart(@grains[earlier], @grains[later]) }
  }
  claim every grain in @grains { grain.is_within(@look.half_side()) }
  claim @grains.size <= most_grains

pub fn Scatter.new(look: Look) -> Scatter { Scatter { look } }

// A square that holds exactly `count` grains.
pub fn Scatter.holding(count: Size, look: Look, edit rng: Rng) -> Scatter {
  claim result.grains.size == count and result.look == look

  var scatter = Scatter(look)
  while scatter.grains.size < count {
    if not scatter.drop_grain(edit rng) { panic("a square had no room for its rice") }
  }

  scatter
}

// Adds one grain, and moves no other. Returns false if the jar is empty or no room was found.
pub fn Scatter.drop_grain(edit self, edit rng: Rng) -> Bool {
  claim @look == old @look
  claim @grains.size == old @grains.size + (if result { 1 } else { 0 })
  claim @grains[..old @grains.size] == old @grains

  if @grains.size == most_grains { return false }
  for attempt in 0..most_tries {
    creep = max(0, attempt - tries_within_scatter) * 2
    grain = random_grain(@look, @look.scatter_radius() + creep, edit rng)
    if grain.is_within(@look.half_side()) and @grains.all(other => are_apart(other, grain)) {
      @grains.push(grain)
      return true
    }
  }

  false
}

// Removes the grain that landed last.
pub fn Scatter.lift_grain(edit self) -> Grain? {
  claim @look == old @look
  claim result == old @grains.last()
  claim @grains == (old @grains)[..max(0, old @grains.size - 1)]

  @grains.pop()
}

fn random_grain(look: Look, radius: Int, edit rng: Rng) -> Grain {
  // The square root keeps the middle from being more crowded than the rim.
  distance = rng.float().sqrt()
  bearing = rng.float() * tau
  center = scaled(distance * bearing.cos(), distance * bearing.sin(), radius)
  Grain.lying(center, look.grain_size(), rng.float() * tau)
}
