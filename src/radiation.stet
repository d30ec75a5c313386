// The dose rate at a square, from the hot pipes and through the shields.
import ./grid { Square, squares_per_meter }
import ./runs { Run }

pub const max_strength = 100_000

// The µSv/h that one square of a pipe gives at 1 m.
pub type Strength = Int where 1 <= it <= max_strength
pub type Percent = Int where 0 <= it <= 100

// In nSv/h, which is fine enough that rounding up hardly shows.
pub type Rate = Int where it >= 0

pub const nano_per_micro = 1000

pub data Pipe { run: Run, strength: Strength }

// Each square of a pipe radiates from its center.
pub data Source { square: Square, strength: Strength }

// A shield as radiation sees it.
pub data Barrier { run: Run, passes_percent: Percent }

pub fn sources_of(pipes: [Pipe]) -> List<Source> {
  pipes.flat_map(pipe => pipe.run.squares()
    .map(square => Source { square, strength: pipe.strength }))
}

pub fn rate_at(square: Square, sources: [Source], barriers: [Barrier]) -> Rate {
  sources.sum(source => source.rate_through(barriers, square))
}

// Returns how much higher the rate would be without one of the barriers.
pub fn rate_stopped(square: Square, sources: [Source], barriers: [Barrier], index: Size) -> Int {
  require index < barriers.size

  run = barriers[index].run
  var others = copy barriers
  others.remove(index)
  sources.sum(source => if run.lies_between(source.square, square) {
    source.rate_through(others, square) - source.rate_through(barriers, square)
  } else {
    0
  })
}

fn Source.rate_through(self, barriers: [Barrier], square: Square) -> Rate {
  var rate = @bare_rate(square)
  for barrier in barriers {
    if barrier.run.lies_between(@square, square) {
      rate = (rate * barrier.passes_percent).ceil_div(100)
    }
  }

  rate
}

// The rate falls with the square of the distance. On the source itself, it's taken one square away.
fn Source.bare_rate(self, square: Square) -> Rate {
  (dx, dy) = (square.x - @square.x, square.y - @square.y)
  at_one_square = @strength * nano_per_micro * squares_per_meter * squares_per_meter
  at_one_square.ceil_div(max(dx * dx + dy * dy, 1))
}
