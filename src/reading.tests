// These let state.tests edit what has been read in ways that `Reading.record` never would.
pub fn forge_forgetting(edit reading: Reading, reader: Str, id: BookId) {
  reading.histories.remove((reader, id))
}
