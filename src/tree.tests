import ./line { Line }

// Returns a line as the shared tree has it.
pub fn shared_line(line: LineId) -> Line {
  shared_state.read(Shared, tree => copy tree.traffic.line(line))
}
