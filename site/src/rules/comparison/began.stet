// Which kinds began between two entries?
part of comparison

// The kinds that first appear in the stretch, in that order.
pub fn began(log: Logbook, from: Size, to: Size) -> List<Size> {
  require from <= to < log.entries.size
  claim every id in 0..log.census.kinds.size {
    result.has(id)
      == (log.census.kind_of[..to + 1].has(id) and not log.census.kind_of[..from].has(id))
  }

  claim every id in result { id < log.census.kinds.size }
  claim every at in 1..result.size { result[at - 1] < result[at] }

  var found = List<Size>()
  for id, kind in log.census.kinds {
    if from <= kind.first <= to { found.push(id) }
  }

  found
}
