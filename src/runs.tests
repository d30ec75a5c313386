import ./builders { at, line }

test "a run snaps to the nearer direction, whichever end is drawn first" {
  expect line(5, 5, 3, 6).squares() == [at(3, 5), at(4, 5), at(5, 5)]
  expect line(5, 5, 6, 3).squares() == [at(5, 3), at(5, 4), at(5, 5)]
  expect line(5, 5, 5, 5).squares() == [at(5, 5)]
}

test "a run isn't between if it's behind either end, or to one side" {
  run = line(5, 4, 5, 6)
  expect run.lies_between(at(4, 5), at(6, 5))
  expect not run.lies_between(at(1, 5), at(4, 5))
  expect not run.lies_between(at(6, 5), at(9, 5))
  expect not run.lies_between(at(1, 7), at(9, 7))
}

test "a run isn't between if the line only touches its corner, or ends inside it" {
  run = line(5, 4, 5, 6)
  expect not run.lies_between(at(4, 4), at(6, 2))
  expect not run.lies_between(at(1, 5), at(5, 5))
}

// Looks at so many points along the line that one falls in every square that it passes through.
fn has_sample_inside(run: Run, source: Square, target: Square) -> Bool {
  points = 4 * max((target.x - source.x).abs(), 1) * max((target.y - source.y).abs(), 1)
  for i in 0..=points {
    x = 2 * (source.x * (points - i) + target.x * i)
    y = 2 * (source.y * (points - i) + target.y * i)
    if (2 * run.first.x - 1) * points < x < (2 * run.last.x + 1) * points
        and (2 * run.first.y - 1) * points < y < (2 * run.last.y + 1) * points {
      return true
    }
  }

  false
}

test "being between agrees with sampling, for every line in a small room" {
  run = each(line(3, 3, 3, 3), line(2, 3, 5, 3), line(4, 1, 4, 4), line(0, 0, 7, 0))
  squares = List.filled_by(64, i => at(i % 8, i / 8)).filter(square => not run.has(square))
  for source in squares {
    for target in squares {
      expect run.lies_between(source, target) == has_sample_inside(run, source, target)
    }
  }
}
