// Takes a second's blocks, and returns the trim for the next.
fn Pace.after_second(edit self, cushion: Size, answers: [Int]) -> Int {
  before = @trim
  for answer in answers { @note(answer) }
  for _ in 0..1500 {
    expect @trim == before
    @count_block(cushion)
  }

  @trim
}

test "each second's highest answer sets the trim, by README.md's figures" {
  var pace = Pace()
  for (highest, trim) in [(4, 0), (5, 200), (40, 200), (3, -200), (3, -200), (2, 0), (-1, 0)] {
    expect pace.after_second(cushion: 4, answers: [highest - 1, highest, highest - 2]) == trim
  }
}

test "with no answers, a clock is slowed only if it has been before" {
  var pace = Pace()
  expect pace.after_second(cushion: 4, answers: [5]) == 200
  expect pace.after_second(cushion: 4, answers: []) == 0
  expect pace.after_second(cushion: 4, answers: [3]) == -200
  expect pace.after_second(cushion: 4, answers: [5]) == 200
  pace.restart()
  expect pace.trim == 0
  expect pace.after_second(cushion: 4, answers: []) == -100
}

test "a plain link's clock is never trimmed" {
  var pace = Pace()
  expect pace.after_second(cushion: 0, answers: [each(-2..3)]) == 0
}
