// This is the step that the claims about finding a call leave to a test. They suppose that the tree
// still has the places that a connection gave it.
import ./pipe { Direction }
import ./protocol { ending_bit, no_fid, pipe_bit }
import ./tree { shared_line }
import ./tests/helpers { Few, Peer, attached, pattern, small_tree, updating }

with Shared = small_tree()

type Step =
  | read(is_large: Bool)
  | write
  | flush
  | resume
  | clunk
  | remove
  | end_pipe
  | stall_or_catch_up
  | new_version
  | reconnect

// Fids 1 and 3 are on pipe 1, and fid 2 is on pipe 2. This is refused if that's removed or ended.
fn open_pipe(edit peer: Peer, fid: Fid) {
  _ = peer.ask(:walk(0, fid, ["{2 - fid % 2}"]))
  _ = peer.ask(:open(fid, updating))
}

fn with_pipes_open() -> Peer {
  var peer = attached()
  for fid in 1..=3 { open_pipe(edit peer, Fid(fid)) }
  peer
}

// Works out the place that a connection should have, from its calls alone.
fn place_owed(lineup: Lineup, line: LineId) -> Place? {
  if lineup.places.stalled_at is not none { return none }
  waiters = lineup.waiting.by_tag.values().filter(waiter => waiter.call.line() == line)
  oldest = try waiters.min_by(waiter => waiter.call.tag)  // The test's tags count up.
  Place { client: lineup.places.client, ticket: oldest.ticket }
}

test "each line has just the connections that wait in it, by their oldest calls" (
  steps: [(Few, Few, Step); 60],
  may_end_pipes: Bool,
) {
  var owner = attached()
  for pipe in 1..=2 { owner.make(Fid(pipe), "/{pipe}", pipe_bit | 0o666) }

  // So reads begin by waiting at one pipe, and writes at the other.
  owner.put(2, pattern[..65_536])

  var peers = List.filled_by(3, _ => with_pipes_open())
  for number, (client, fid, step) in steps {
    edit peer = peers[client - 1]
    tag = Tag(number + 1)
    match step {
      :read(is_large) => _ = peer.answer(tag, :read(fid, 0, if is_large { 65_536 } else { 1 }))
      :write => _ = peer.answer(tag, :write(fid, 0, pattern[..40_000]))
      :flush => {
        old_tag = peer.session.lineup.waiting.by_tag.keys().sorted().get(fid - 1) else continue
        expect peer.ask(:flush(old_tag)) == :flush
      }
      :resume => _ = peer.resume()
      :clunk | :remove => {
        _ = peer.answer(
          0,
          if step is :remove and may_end_pipes { :remove(fid) } else { :clunk(fid) },
        )
        open_pipe(edit peer, fid)
      }
      :end_pipe => if may_end_pipes { _ = peer.set_mode(fid, ending_bit | 0o666) }
      :stall_or_catch_up => {
        if peer.session.lineup.places.stalled_at is none { peer.stall() } else { peer.catch_up() }
      }
      :new_version => {
        expect peer.ask(:version(65_560, "9P2000")) is :version(_, _)
        expect peer.ask(:attach(0, no_fid, "ann", "")) is :attach(_)
        for reopened in 1..=3 { open_pipe(edit peer, Fid(reopened)) }
      }
      :reconnect => peer = with_pipes_open()
    }

    for pipe in 1..=2 {
      for direction in Direction.all {
        line = LineId { pipe: u64(pipe), direction }
        owed = peers.filter_map(each_peer => place_owed(each_peer.session.lineup, line))
        expect shared_line(line).places == owed.sorted_by(place => place.client)
        expect shared_line(line).first() == owed.min_by(place => place.ticket)
      }
    }
  }
}
