test gaps_before {
  []                       => []
  [none, 1000, none, 1500] => [0, 0, 0, 500]
  [1000, 3000, 2000, 3500] => [0, 2000, 0, 500]
  [1000, 9_000_000, 2000]  => [0, 0, 1000]
  [1000, 90_000, 89_990]   => [0, 89_000, 0]
}

test "time goes on passing in a second log that was pasted after a first" {
  one_log = List<Int?>.filled_by(200, i => i * 1000)
  expect gaps_before(one_log + one_log)[251..] == List.filled(149, 1000)
}

// The entries that follow a silence, given the seconds between each entry and the next.
fn silences(seconds: [Int]) -> List<Int> {
  gaps = [0] + seconds.map(gap => gap * 1000)
  List.filled_by(gaps.size, entry => entry).filter(entry => is_silence(gaps, entry))
}

test silences {
  [1, 1, 5, 1]             => [3]
  [0, 0, 4, 0]             => []
  [2, 2, 9, 2]             => []
  [60]                     => []
  [60, 1, 1]               => [1]
  [60, 60, 60, 60]         => []
  [1, 1, 1, 100, 1, 1, 90] => [4, 7]
}

test "a pause stops being sudden once it has become the log's habit" {
  expect silences(List.filled(30, 0) + [60, 60, 60, 60, 60]) == [31, 32, 33]
}

test "the gaps between the first 20 entries are judged against each other, and no later ones" {
  expect silences([60] + List.filled(15, 1) + [60, 60, 60]).is_empty()
  expect silences([60] + List.filled(16, 1) + [60, 60, 60]) == [1, 18, 19]
}

test "a long gap is forgotten after 500 more" {
  expect silences([60, 60, 60] + List.filled(497, 1) + [60]) == [1, 2, 3]
  expect silences([60, 60, 60] + List.filled(498, 1) + [60]) == [1, 2, 3, 502]
}
