// These let state.tests edit what has been read in ways that `Reading.record` never would.
pub fn forge_forgetting(edit reading: Reading, reader: Str, id: BookId) {
  reading.histories.remove((reader, id))
}

pub fn forge_reach(edit reading: Reading, id: BookId, number: ChapterNumber, reach: Reach) {
  reading.reach.put((id, number), reach)
}
