// Returns a line as the shared tree has it, with its first place first.
pub fn places_in(line: LineId) -> List<Place> {
  shared_state.read(Shared, tree => copy tree.traffic.line(line).places)
}
