import ./grid
import ./shapes { at, line }

pub fn rate_at(square: Square, sources: [Source], barriers: [Barrier]) -> Rate {
  rates_at([square], sources, barriers)[0]
}

fn valve() -> List<Source> { sources_of([Pipe { run: line(4, 4, 4, 4), strength: 100 }]) }

fn upright(x: grid.Coordinate, passes_percent: Percent) -> Barrier {
  Barrier { run: line(x, 3, x, 5), passes_percent }
}

test "a source gives its strength at 1 m, and a quarter of it at 2 m" {
  expect rate_at(at(6, 4), valve(), []) == 100_000
  expect rate_at(at(4, 8), valve(), []) == 25_000
  expect rate_at(at(7, 8), valve(), []) == 16_000
}

test "the squares of a pipe add up" {
  sources = sources_of([Pipe { run: line(3, 0, 5, 0), strength: 100 }])
  expect rate_at(at(4, 2), sources, []) == 80_000 + 100_000 + 80_000
}

test "a shield passes its fraction behind it, and does nothing anywhere else" {
  expect rate_at(at(8, 4), valve(), [upright(6, 25)]) == 6250
  for square in [at(5, 4), at(0, 4), at(4, 8), at(7, 9)] {
    expect rate_at(square, valve(), [upright(6, 25)]) == rate_at(square, valve(), [])
  }
}

test "shields in a row multiply" {
  expect rate_at(at(8, 4), valve(), [upright(5, 50), upright(6, 10)]) == 1250
  expect rate_at(at(8, 4), valve(), [upright(5, 0), upright(6, 100)]) == 0
}

test "a shield does nothing about a source on the worker's own side" {
  behind = Source { square: at(10, 4), strength: 100 }
  expect rate_at(at(8, 4), valve() + [behind], [upright(6, 0)]) == 100_000
}

test "rounding never hides a weak source" {
  expect rate_at(at(99, 99), [Source { square: at(0, 0), strength: 1 }], []) == 1
}
