import ./builders { at, line }
import ./grid

fn rate_at(square: Square, sources: [Source], barriers: [Barrier]) -> Rate {
  rates_at([square], sources, barriers)[0]
}

fn valve() -> List<Source> { sources_of([Pipe { run: line(4, 4, 4, 4), strength: 100 }]) }

fn upright(x: grid.Coordinate, passes_percent: Percent) -> Barrier {
  Barrier { run: line(x, 3, x, 5), passes_percent }
}

test "a source gives its strength at 1 m, and a quarter of it at 2 m" {
  expect rate_at(at(6, 4), valve(), []) == 100_000
  expect rate_at(at(4, 8), valve(), []) == 25_000
  expect rate_at(at(7, 8), valve(), []) == 16_000
}

test "the squares of a pipe add up" {
  sources = sources_of([Pipe { run: line(3, 0, 5, 0), strength: 100 }])
  expect rate_at(at(4, 2), sources, []) == 80_000 + 100_000 + 80_000
}

test "a shield passes its fraction behind it, and does nothing anywhere else" {
  expect rate_at(at(8, 4), valve(), [upright(6, 25)]) == 6250
  for square in [at(5, 4), at(0, 4), at(4, 8), at(7, 9)] {
    expect rate_at(square, valve(), [upright(6, 25)]) == rate_at(square, valve(), [])
  }
}

test "shields in a row multiply" {
  expect rate_at(at(8, 4), valve(), [upright(5, 50), upright(6, 10)]) == 1250
  expect rate_at(at(8, 4), valve(), [upright(5, 0), upright(6, 100)]) == 0
}

test "a shield does nothing about a source on the worker's own side" {
  behind = Source { square: at(10, 4), strength: 100 }
  expect rate_at(at(8, 4), valve() + [behind], [upright(6, 0)]) == 100_000
}

test "rounding never hides a weak source" {
  expect rate_at(at(99, 99), [Source { square: at(0, 0), strength: 1 }], []) == 1
}

test "a rate is rounded at each column from the left, and then at each row from the top" {
  // With no shields, this gives 5 nSv/h. Half and then 70% leaves 3, and the other way leaves 2.
  sources = [Source { square: at(0, 0), strength: 1 }]
  (first, second) = each(
    (line(5, 0, 5, 9), line(6, 0, 6, 9)),
    (line(0, 5, 9, 5), line(0, 6, 9, 6)),
    (line(15, 10, 15, 19), line(0, 5, 9, 5)),
  )
  (first_percent, second_percent, rate) = each((50, 70, 3), (70, 50, 2))
  a = Barrier { run: first, passes_percent: first_percent }
  b = Barrier { run: second, passes_percent: second_percent }
  expect rate_at(at(20, 20), sources, [a, b]) == rate
  expect rate_at(at(20, 20), sources, [b, a]) == rate
}
