// Takes a second's blocks, and returns the trim for the next.
fn Pace.after_second(edit self, cushion: Size, answers: [Int]) -> Int {
  before = @trim
  for answer in answers { @note(answer) }
  for _ in 0..1500 {
    expect @trim == before
    @count_block(cushion)
  }

  @trim
}

test "each second's highest answer sets the trim, by README.md's table" {
  // The trims are for a clock that has been left alone, sped up and slowed.
  (highest, trims) = each(
    (40, [200, 200, 200]),
    (5, [200, 200, 200]),
    (4, [0, 0, 0]),
    (3, [-200, -200, -200]),
    (2, [0, 0, -100]),
    (0, [0, 0, -100]),
    (-1, [0, 100, 0]),
  )

  for column, earlier in [4, 5, 3] {
    var pace = Pace()
    _ = pace.after_second(cushion: 4, answers: [earlier])
    answers = [highest - 1, highest, highest - 2]
    expect pace.after_second(4, answers) == trims[column]
  }
}

test "with no answers, a clock is slowed only if it has been before" {
  var pace = Pace()
  expect pace.after_second(cushion: 4, answers: [5]) == 200
  expect pace.after_second(cushion: 4, answers: []) == 0
  expect pace.after_second(cushion: 4, answers: [3]) == -200
  expect pace.after_second(cushion: 4, answers: [5]) == 200
  pace.restart()
  expect pace.trim == 0
  expect pace.after_second(cushion: 4, answers: []) == -100
}

test "a plain link's clock is never trimmed" {
  var pace = Pace()
  expect pace.after_second(cushion: 0, answers: [each(-2..3)]) == 0
}
