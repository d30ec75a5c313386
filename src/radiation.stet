// The dose rate at a square, from the hot pipes and through the shields.
import ./grid { Square, squares_per_meter }
import ./runs { Run }

pub const max_strength = 100_000

// The µSv/h that one square of a pipe gives at 1 m.
pub type Strength = Int where 1 <= it <= max_strength
pub type Percent = Int where 0 <= it <= 100

// In nSv/h, which is fine enough that rounding up hardly shows.
pub type Rate = Int where it >= 0

pub const nano_per_micro = 1000

pub data Pipe { run: Run, strength: Strength }

// Each square of a pipe radiates from its center.
pub data Source { square: Square, strength: Strength }

// A shield as radiation sees it.
pub data Barrier { run: Run, passes_percent: Percent }

pub fn sources_of(pipes: [Pipe]) -> List<Source> {
  claim result == stated_sources(pipes)

  pipes.flat_map(pipe => pipe.run.squares()
    .map(square => Source { square, strength: pipe.strength }))
}

pub spec fn stated_sources(pipes: [Pipe]) -> [Source] {
  last = pipes.last() else return []
  stated_sources(pipes[..pipes.size - 1])
    + last.run.squares().map(square => Source { square, strength: last.strength })
}

// Each square of each pipe radiates once, at that pipe's strength, and nothing else does.
pub proof fn each_square_radiates_once(pipes: [Pipe], source: Source) {
  claim stated_sources(pipes).count_of(source)
    == pipes.count(pipe => pipe.run.has(source.square) and pipe.strength == source.strength)
}

pub fn rate_at(square: Square, sources: [Source], barriers: [Barrier]) -> Rate {
  claim result == stated_rate(square, sources, barriers)

  sources.sum(source => source.rate_through(barriers, square))
}

// Returns how much higher the rate would be without one of the barriers.
pub fn rate_stopped(square: Square, sources: [Source], barriers: [Barrier], index: Size) -> Int {
  require index < barriers.size

  claim result
    == stated_rate(square, sources, barriers.without(index))
      - stated_rate(square, sources, barriers)

  prove every source in sources {
    barriers[index].run.lies_between(source.square, square)
      or passed(source, square, barriers) == passed(source, square, barriers.without(index))
  } by {
    passes_no_more(source, square, barriers, index)
  }

  run = barriers[index].run
  var others = copy barriers
  others.remove(index)
  sources.sum(source => if run.lies_between(source.square, square) {
    source.rate_through(others, square) - source.rate_through(barriers, square)
  } else {
    0
  })
}

fn Source.rate_through(self, barriers: [Barrier], square: Square) -> Rate {
  claim result == passed(self, square, barriers)

  var rate = @bare_rate(square)
  for barrier in barriers {
    if barrier.run.lies_between(@square, square) {
      rate = (rate * barrier.passes_percent).ceil_div(100)
    }
  }

  rate
}

// The rate falls with the square of the distance. On the source itself, it's taken one square away.
fn Source.bare_rate(self, square: Square) -> Rate {
  claim result == inverse_square(self, square)

  (dx, dy) = (square.x - @square.x, square.y - @square.y)
  at_one_square = @strength * nano_per_micro * squares_per_meter * squares_per_meter
  at_one_square.ceil_div(max(dx * dx + dy * dy, 1))
}

// The rule for the rate: the sources add up, and each shield that's between passes its fraction.
pub spec fn stated_rate(square: Square, sources: [Source], barriers: [Barrier]) -> Int {
  sources.sum(source => passed(source, square, barriers))
}

spec fn passed(source: Source, square: Square, barriers: [Barrier]) -> Int {
  claim result >= 0

  last = barriers.last() else return inverse_square(source, square)
  arriving = passed(source, square, barriers[..barriers.size - 1])
  if last.run.lies_between(source.square, square) {
    (arriving * last.passes_percent + 99) / 100
  } else {
    arriving
  }
}

// The strength in nSv/h, over the square of the distance in meters, rounded up. A square is 0.5 m.
spec fn inverse_square(source: Source, square: Square) -> Int {
  claim result > 0

  (source.strength * 1000 * 4).ceil_div(max(squared_distance(source.square, square), 1))
}

// In squares.
spec fn squared_distance(a: Square, b: Square) -> Int {
  (a.x - b.x) * (a.x - b.x) + (a.y - b.y) * (a.y - b.y)
}

// With no shield, a source gives just its strength at 1 m, and moving away never raises the rate.
pub proof fn falls_with_distance(source: Source, near: Square, far: Square) {
  claim if squared_distance(source.square, near) == 2 * 2 {
    stated_rate(near, [source], []) == source.strength * 1000
  }

  claim if squared_distance(source.square, near) <= squared_distance(source.square, far) {
    stated_rate(near, [source], []) >= stated_rate(far, [source], []) > 0
  }
}

// No shield raises the rate, and one that isn't between the square and a source doesn't change it.
pub proof fn helps_only_between(
  square: Square,
  sources: [Source],
  barriers: [Barrier],
  index: Size,
) {
  require index < barriers.size

  spec with_it = stated_rate(square, sources, barriers)
  spec without_it = stated_rate(square, sources, barriers.without(index))
  claim with_it <= without_it
  claim with_it == without_it
    or any source in sources { barriers[index].run.lies_between(source.square, square) }

  prove every source in sources {
    passed(source, square, barriers) <= passed(source, square, barriers.without(index))
      and (barriers[index].run.lies_between(source.square, square)
        or passed(source, square, barriers) == passed(source, square, barriers.without(index)))
  } by {
    passes_no_more(source, square, barriers, index)
  }
}

proof fn passes_no_more(source: Source, square: Square, barriers: [Barrier], index: Int) {
  require 0 <= index < barriers.size

  claim passed(source, square, barriers) <= passed(source, square, barriers.without(index))
  claim barriers[index].run.lies_between(source.square, square)
    or passed(source, square, barriers) == passed(source, square, barriers.without(index))

  earlier = barriers[..barriers.size - 1]
  if index < earlier.size { passes_no_more(source, square, earlier, index) }
}

// Cutting a shield into pieces of two or more squares changes the rate on no square outside it,
// wherever the pieces go in the list. For more than two pieces, cut again.
pub proof fn cutting_changes_no_rate(
  square: Square,
  sources: [Source],
  barriers: [Barrier],
  index: Size,
  head: Barrier,
  tail: Barrier,
  cut: [Barrier],
) {
  require index < barriers.size, is_cut_into(barriers[index], head, tail)
  require is_permutation(cut, barriers.without(index) + [head, tail])
  require not barriers[index].run.has(square)
  // A plan never has a shield on a pipe.
  require every source in sources { not barriers[index].run.has(source.square) }

  claim stated_rate(square, sources, cut) == stated_rate(square, sources, barriers)
}

spec fn is_cut_into(whole: Barrier, head: Barrier, tail: Barrier) -> Bool {
  whole.run.is_cut_into(head.run, tail.run)
    and head.run.first != head.run.last
    and tail.run.first != tail.run.last
    and head.passes_percent == whole.passes_percent
    and tail.passes_percent == whole.passes_percent
}
