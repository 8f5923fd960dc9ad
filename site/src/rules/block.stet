// Continents are rows of blocks. Each block always holds the same amount of rock, so it gets
// thicker when it's squeezed and thinner when it's stretched. Lengths are in whole meters.

pub const usual_width = 160_000
pub const usual_thickness = 35_000

// The rock in one block, as an area of the slice.
pub const rock = usual_width * usual_thickness

// This is all the continental crust that there is.
pub const supply = 160

pub type BlockId = Int where 0 <= it < supply

const narrowest = usual_width / 2
const widest = usual_width * 7 / 5

pub type Width = Int where narrowest <= it <= widest

// A collision leaves a scar, where the crust is softer and weaker. It heals by one at each step.
pub const fresh_scar = 6000

pub type Scar = Int where 0 <= it <= fresh_scar

// A collision shortens the blocks beside it by this much, over a few seconds.
pub const full_crumple = 70_000

// `crumple` is the shortening that's still to come.
pub data Block { id: BlockId, width: Width = usual_width, scar: Scar = 0, crumple: Int = 0 }

pub fn Block.thickness(self) -> Int {
  // However it's squeezed, it's as thick as its rock requires, to the meter.
  claim result * @width <= rock < (result + 1) * @width
  claim 25_000 <= result <= 70_000

  rock / @width
}

// The tension that the block can bear, in the units of a continent's pulls.
pub fn Block.strength(self) -> Int {
  claim result >= 5000

  // It goes with thickness. A fresh scar halves it, and an older one takes less than that.
  spec sound = @thickness() * 2 / 5
  claim sound / 2 <= result <= sound
  claim if @scar == 0 { result == sound }
  claim if @scar == fresh_scar { result == sound / 2 }

  @thickness() * (2 * fresh_scar - @scar) / (5 * fresh_scar)
}

// Stretches the block a little, or squeezes it if the pull is negative. Left alone, it slowly
// slumps back to its usual shape.
pub fn Block.creep(edit self, pull: Int) {
  claim @id == old @id

  // A scar folds more readily than it stretches.
  softening = if pull < 0 { 30 } else { 5 }
  yielded = pull * (fresh_scar + softening * @scar) / (fresh_scar * 250)
  slumped = (usual_width - @width) / 700
  crumpled = @crumple.ceil_div(100)
  @width = (@width + yielded + slumped - crumpled).clamp(narrowest, widest)
  @crumple -= crumpled
  @scar = max(@scar - 1, 0)
}

test "squeezed crust piles up, most of all at a scar, and slumps when it's let go" {
  var sound = Block { id: 0 }, scarred = Block { id: 1, scar: fresh_scar }
  for _ in 0..100 {
    sound.creep(-50_000)
    scarred.creep(-50_000)
  }

  expect usual_thickness < sound.thickness() < scarred.thickness()
  for _ in 0..fresh_scar { scarred.creep(0) }
  expect usual_thickness <= scarred.thickness() < 35_200 and scarred.scar == 0
}

test "a scar folds about five times as readily as it stretches" {
  var squeezed = Block { id: 0, scar: fresh_scar }, stretched = Block { id: 1, scar: fresh_scar }
  squeezed.creep(-1000)
  stretched.creep(1000)
  expect squeezed.width == usual_width - 124 and stretched.width == usual_width + 24
}

test "strength goes with thickness, and a fresh scar halves it" {
  expect Block { id: 0 }.strength() == 14_000
  expect Block { id: 0, width: narrowest }.strength() == 28_000
  expect Block { id: 0, scar: fresh_scar }.strength() == 7000
}
