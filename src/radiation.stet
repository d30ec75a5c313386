// The dose rate at a square, from the hot pipes and through the shields.
import ./grid { Square, max_side, squares_per_meter }
import ./runs { Run, crosses_a_piece }

pub const max_strength = 100_000

// The µSv/h that one square of a pipe gives at 1 m.
pub type Strength = Int where 1 <= it <= max_strength
pub type Percent = Int where 0 <= it <= 100

// In nSv/h, which is fine enough that rounding up hardly shows.
pub type Rate = Int where it >= 0

pub const nano_per_micro = 1000

pub data Pipe { run: Run, strength: Strength }

// Each square of a pipe radiates from its center.
pub data Source { square: Square, strength: Strength }

// A shield as radiation sees it.
pub data Barrier { run: Run, passes_percent: Percent }

pub fn sources_of(pipes: [Pipe]) -> List<Source> {
  claim result == stated_sources(pipes)

  pipes.flat_map(pipe => pipe.run.squares()
    .map(square => Source { square, strength: pipe.strength }))
}

pub spec fn stated_sources(pipes: [Pipe]) -> [Source] {
  last = pipes.last() else return []
  stated_sources(pipes[..pipes.size - 1])
    + last.run.squares().map(square => Source { square, strength: last.strength })
}

// Each square of each pipe radiates once, at that pipe's strength, and nothing else does.
pub proof fn each_square_radiates_once(pipes: [Pipe], source: Source) {
  claim stated_sources(pipes).count_of(source)
    == pipes.count(pipe => pipe.run.has(source.square) and pipe.strength == source.strength)
}

// This takes many squares, so that the shields are only sorted once for them all.
pub fn rates_at(squares: [Square], sources: [Source], barriers: [Barrier]) -> List<Rate> {
  claim result.size == squares.size
  claim every i, square in squares { result[i] == stated_rate(square, sources, barriers) }

  layers = Layers.of(barriers)
  squares.map(square => sources.sum(source => source.rate_through(layers, square)))
}

// Returns how much higher the rates on these squares would be, in all, without one of the barriers.
pub fn rates_stopped(
  squares: [Square],
  sources: [Source],
  barriers: [Barrier],
  index: Size,
) -> Int {
  require index < barriers.size

  claim result
    == squares.sum(square => stated_rate(square, sources, barriers.without(index)))
      - squares.sum(square => stated_rate(square, sources, barriers))

  // The barrier changes nothing on a line that doesn't go through it.
  prove every square: Square, source: Source {
    barriers[index].run.lies_between(source.square, square)
      or passed(source, square, barriers) == passed(source, square, barriers.without(index))
  } by {
    passes_no_more(source, square, barriers, index)
  }

  run = barriers[index].run

  // Most steps are nowhere near a given shield, and this saves sorting for them.
  if not squares.any(square => sources.any(source => run.lies_between(source.square, square))) {
    return 0
  }

  var others = copy barriers
  others.remove(index)
  (with_it, without_it) = (Layers.of(barriers), Layers.of(others))
  squares.sum(square => rate_stopped(square, sources, run, with_it, without_it))
}

fn rate_stopped(
  square: Square,
  sources: [Source],
  run: Run,
  with_it: Layers,
  without_it: Layers,
) -> Int {
  proved require every source in sources {
    run.lies_between(source.square, square)
      or passed(source, square, with_it.barriers) == passed(source, square, without_it.barriers)
  }

  claim result
    == stated_rate(square, sources, without_it.barriers)
      - stated_rate(square, sources, with_it.barriers)

  sources.sum(source => if run.lies_between(source.square, square) {
    source.rate_through(without_it, square) - source.rate_through(with_it, square)
  } else {
    0
  })
}

fn Source.rate_through(self, layers: Layers, square: Square) -> Rate {
  claim result == passed(self, square, layers.barriers)

  members = layers.facing(@square, square)
  var rate = @bare_rate(square), next_layer = 0
  for i, member in members {
    invariant 0 <= next_layer <= layer_count
    invariant rate == passed_by(next_layer, self, square, layers.barriers)
    invariant every done in members[..i] {
      done.layer < next_layer or not done.barrier.run.lies_between(@square, square)
    }

    if member.layer >= next_layer and member.barrier.run.lies_between(@square, square) {
      proof skip_empty_layers(next_layer, member.layer, self, square, layers.barriers)
      prove layer_percent(member.layer, @square, square, layers.barriers)
        == member.barrier.passes_percent
      rate = (rate * member.barrier.passes_percent).ceil_div(100)
      next_layer = member.layer + 1
    }
  }

  proof skip_empty_layers(next_layer, layer_count, self, square, layers.barriers)
  rate
}

// The shields that run down one column are a layer, and so are those that run across one row. The
// columns are numbered first, and then the rows.
const layer_count = 2 * max_side

data Member { layer: Size, barrier: Barrier }

// A shield of one square faces the line from the source to the person, so the layers are listed
// once for a line that goes mostly across, and once for one that goes mostly down.
type Layers { barriers: [Barrier], across: List<Member>, down: List<Member> }
  claim are_by_layer(@across, @barriers, true) and are_by_layer(@down, @barriers, false)

fn Layers.of(barriers: [Barrier]) -> Layers {
  claim result.barriers == barriers

  Layers { barriers, across: by_layer(barriers, true), down: by_layer(barriers, false) }
}

fn Layers.facing(self, source: Square, target: Square) -> [Member] {
  if (target.x - source.x).abs() >= (target.y - source.y).abs() { @across } else { @down }
}

// In each layer, the shield that passes least comes first.
fn by_layer(barriers: [Barrier], is_line_across: Bool) -> List<Member> {
  claim are_by_layer(result, barriers, is_line_across)

  var members = barriers.map(barrier => {
    run = barrier.run
    is_in_column = if run.first == run.last { is_line_across } else { not run.is_across() }
    Member { layer: if is_in_column { run.first.x } else { max_side + run.first.y }, barrier }
  })

  members.sort_by_int(member => member.layer * 101 + member.barrier.passes_percent)
  members
}

spec fn are_by_layer(members: [Member], barriers: [Barrier], is_line_across: Bool) -> Bool {
  every member in members {
    barriers.has(member.barrier)
      and member.layer == stated_layer(member.barrier.run, is_line_across)
  }
    and every barrier in barriers {
      any member in members { member.barrier == barrier }
    }
    and every i, later in members {
      every earlier in members[..i] {
        earlier.layer < later.layer
          or (earlier.layer == later.layer
            and earlier.barrier.passes_percent <= later.barrier.passes_percent)
      }
    }
}

// The rate falls with the square of the distance. On the source itself, it's taken one square away.
fn Source.bare_rate(self, square: Square) -> Rate {
  claim result == inverse_square(self, square)

  (dx, dy) = (square.x - @square.x, square.y - @square.y)
  at_one_square = @strength * nano_per_micro * squares_per_meter * squares_per_meter
  at_one_square.ceil_div(max(dx * dx + dy * dy, 1))
}

// The rule for the rate: the sources add up, and each layer passes its fraction.
pub spec fn stated_rate(square: Square, sources: [Source], barriers: [Barrier]) -> Int {
  sources.sum(source => passed(source, square, barriers))
}

spec fn passed(source: Source, square: Square, barriers: [Barrier]) -> Int {
  claim result >= 0

  passed_by(layer_count, source, square, barriers)
}

// What's left after the first `layers`.
spec fn passed_by(layers: Int, source: Source, square: Square, barriers: [Barrier]) -> Int {
  claim result >= 0

  if layers <= 0 { return inverse_square(source, square) }
  arriving = passed_by(layers - 1, source, square, barriers)
  (arriving * layer_percent(layers - 1, source.square, square, barriers) + 99) / 100
}

// Of a layer's shields that are between, only the one that passes least counts.
spec fn layer_percent(layer: Int, source: Square, target: Square, barriers: [Barrier]) -> Int {
  claim 0 <= result <= 100
  claim every barrier in barriers {
    if is_between_in(layer, barrier.run, source, target) { result <= barrier.passes_percent }
  }

  claim result == 100 or any barrier in barriers {
    is_between_in(layer, barrier.run, source, target) and result == barrier.passes_percent
  }

  last = barriers.last() else return 100
  least = layer_percent(layer, source, target, barriers[..barriers.size - 1])
  if is_between_in(layer, last.run, source, target) {
    min(least, last.passes_percent)
  } else {
    least
  }
}

spec fn is_between_in(layer: Int, run: Run, source: Square, target: Square) -> Bool {
  is_line_across = (target.x - source.x).abs() >= (target.y - source.y).abs()
  run.lies_between(source, target) and layer == stated_layer(run, is_line_across)
}

spec fn stated_layer(run: Run, is_line_across: Bool) -> Int {
  (column, row) = (run.first.x, max_side + run.first.y)
  if run.first.y < run.last.y { return column }
  if run.first.x < run.last.x { return row }
  if is_line_across { column } else { row }
}

// The strength in nSv/h, over the square of the distance in meters, rounded up. A square is 0.5 m.
spec fn inverse_square(source: Source, square: Square) -> Int {
  claim result > 0

  (source.strength * 1000 * 4).ceil_div(max(squared_distance(source.square, square), 1))
}

// In squares.
spec fn squared_distance(a: Square, b: Square) -> Int {
  (a.x - b.x) * (a.x - b.x) + (a.y - b.y) * (a.y - b.y)
}

// With no shield, a source gives just its strength at 1 m, and moving away never raises the rate.
pub proof fn falls_with_distance(source: Source, near: Square, far: Square) {
  claim if squared_distance(source.square, near) == 2 * 2 {
    stated_rate(near, [source], []) == source.strength * 1000
  }

  claim if squared_distance(source.square, near) <= squared_distance(source.square, far) {
    stated_rate(near, [source], []) >= stated_rate(far, [source], []) > 0
  }

  unshielded_rate(source, near)
  unshielded_rate(source, far)
}

proof fn unshielded_rate(source: Source, square: Square) {
  claim stated_rate(square, [source], []) == inverse_square(source, square)

  skip_empty_layers(0, layer_count, source, square, [])
}

// No shield raises the rate, and one that isn't between the square and a source doesn't change it.
pub proof fn helps_only_between(
  square: Square,
  sources: [Source],
  barriers: [Barrier],
  index: Size,
) {
  require index < barriers.size

  spec with_it = stated_rate(square, sources, barriers)
  spec without_it = stated_rate(square, sources, barriers.without(index))
  claim with_it <= without_it
  claim with_it == without_it
    or any source in sources { barriers[index].run.lies_between(source.square, square) }

  prove every source in sources {
    passed(source, square, barriers) <= passed(source, square, barriers.without(index))
      and (barriers[index].run.lies_between(source.square, square)
        or passed(source, square, barriers) == passed(source, square, barriers.without(index)))
  } by {
    passes_no_more(source, square, barriers, index)
  }
}

// Nor do any number of them together.
pub proof fn never_above_unshielded(square: Square, sources: [Source], barriers: [Barrier]) {
  claim stated_rate(square, sources, barriers) <= stated_rate(square, sources, [])

  if barriers.size > 0 {
    helps_only_between(square, sources, barriers, 0)
    never_above_unshielded(square, sources, barriers.without(0))
  }
}

proof fn passes_no_more(source: Source, square: Square, barriers: [Barrier], index: Int) {
  require 0 <= index < barriers.size

  claim passed(source, square, barriers) <= passed(source, square, barriers.without(index))
  claim barriers[index].run.lies_between(source.square, square)
    or passed(source, square, barriers) == passed(source, square, barriers.without(index))

  // Without it, no layer passes less. If it isn't between, none passes more either.
  others = barriers.without(index)
  shields_no_worse(layer_count, source, square, barriers, others)
  if not barriers[index].run.lies_between(source.square, square) {
    shields_no_worse(layer_count, source, square, others, barriers)
  }
}

// If no layer of `a` passes more than it does in `b`, rounding can't make the rate higher.
proof fn shields_no_worse(layers: Int, source: Source, square: Square, a: [Barrier], b: [Barrier]) {
  require every layer: Int {
    layer_percent(layer, source.square, square, a) <= layer_percent(layer, source.square, square, b)
  }

  claim passed_by(layers, source, square, a) <= passed_by(layers, source, square, b)

  if layers > 0 { shields_no_worse(layers - 1, source, square, a, b) }
}

proof fn skip_empty_layers(
  from: Int,
  to: Int,
  source: Source,
  square: Square,
  barriers: [Barrier],
) {
  require 0 <= from <= to
  require every layer in from..to { layer_percent(layer, source.square, square, barriers) == 100 }

  claim passed_by(to, source, square, barriers) == passed_by(from, source, square, barriers)

  if from < to { skip_empty_layers(from, to - 1, source, square, barriers) }
}

// Cutting a shield into pieces of two or more squares changes the rate on no square outside it,
// wherever the pieces go in the list. For more than two pieces, cut again.
pub proof fn cutting_changes_no_rate(
  square: Square,
  sources: [Source],
  barriers: [Barrier],
  index: Size,
  head: Barrier,
  tail: Barrier,
  cut: [Barrier],
) {
  require index < barriers.size, is_cut_into(barriers[index], head, tail)
  require is_permutation(cut, barriers.without(index) + [head, tail])
  require not barriers[index].run.has(square)

  // A plan never has a shield on a pipe.
  require every source in sources { not barriers[index].run.has(source.square) }

  claim stated_rate(square, sources, cut) == stated_rate(square, sources, barriers)

  prove every source in sources {
    passed(source, square, cut) == passed(source, square, barriers)
  } by {
    crosses_a_piece(barriers[index].run, head.run, tail.run, source.square, square)
    shields_no_worse(layer_count, source, square, cut, barriers)
    shields_no_worse(layer_count, source, square, barriers, cut)
  }
}

spec fn is_cut_into(whole: Barrier, head: Barrier, tail: Barrier) -> Bool {
  whole.run.is_cut_into(head.run, tail.run)
    and head.run.first != head.run.last
    and tail.run.first != tail.run.last
    and head.passes_percent == whole.passes_percent
    and tail.passes_percent == whole.passes_percent
}
