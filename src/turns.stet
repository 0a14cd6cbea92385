// The lines in which one client's turn has come, so that it can find a call to answer without going
// through those that have to wait. traffic.stet says how turns fit in.
import ./line { LineId, Ticket }

// `ticket` is that of the client's oldest call in the line.
pub data Turn { ticket: Ticket, line: LineId }

// This isn't a Table, since a change can't add a row when memory is short.
pub type Turns { pub readonly oldest_first: List<Turn> = [] }
  claim every i in 0..@oldest_first.size {
    every j in i..@oldest_first.size { @oldest_first[i].ticket <= @oldest_first[j].ticket }
  }

pub fn Turns.new() -> Turns { Turns {} }

fn Turns.position_of(self, turn: Turn) -> Size {
  @oldest_first.partition_point(other => other.ticket < turn.ticket)
}

pub fn Turns.has(self, turn: Turn) -> Bool { @oldest_first.get(@position_of(turn)) == turn }

pub fn Turns.add(edit self, turn: Turn) { @oldest_first.insert(@position_of(turn), turn) }

pub fn Turns.remove(edit self, turn: Turn) {
  proved require @has(turn)

  @oldest_first.remove(@position_of(turn))
}
