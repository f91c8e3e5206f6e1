import ../tests/codec_model

type FewShares = List<Share> where it.size <= 6

test "dividing matches handing out a byte at a time" (start: FewShares, spare: u8) {
  var shares: List<Share> = start
  guarantees = shares.map(share => Int(share.guarantee))
  bytes = guarantees.sum() + spare
  needs = shares.flat_map(share => share.needs.map(need => Int(need)))
  divide(edit shares, bytes)
  expect shares.flat_map(share => share.widths.map(width => Int(width)))
    == codec_model.widths(needs, guarantees, shares.map(share => share.is_sharing), bytes)
}

test "needs match the model" (start: Share, peaks: [Peak; 4]) {
  var share = start
  share.listen(peaks)
  for k in 0..4 {
    expect share.needs[k] == codec_model.next_need(start.needs[k], peaks[k], k)
  }
}

fn sharing(guarantee: FeedBytes, peak: Peak) -> Share {
  var share = Share(guarantee)
  share.listen([peak; 4])
  share
}

test "a silent feed keeps its guarantee beside the loudest ones" {
  var shares = [sharing(8, 800_000), sharing(12, 0), sharing(8, 800_000)]
  divide(edit shares, 100)
  expect shares.map(share => share.bytes()) == [44, 12, 44]
}

test "the bytes of a feed that isn't sharing go to the others" {
  var shares = [sharing(16, 1000), sharing(16, 1000)]
  shares[0].is_sharing = false
  divide(edit shares, 40)
  expect shares.map(share => share.bytes()) == [0, 40]
}

test "a need outlasts its sound, and then falls" {
  var shares = [sharing(8, 30_000), sharing(8, 100)], given = List<Int>()
  for _ in 0..80 {
    shares[0].listen([0; 4])
    shares[1].listen([100; 4])
    divide(edit shares, 40)
    given.push(shares[0].bytes())
  }

  expect given.first() == 32 and given.last() == 8 and given.reversed().is_sorted()
}
