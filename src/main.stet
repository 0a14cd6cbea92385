// tagtree --listen HOST:PORT [--max-files N] [--max-bytes N]
//
// Serves an in-memory file tree over 9P2000.
import cli
import net
import shared_state
import tasks
import server/listener
import ./commit
import ./file_data
import ./lineup
import ./pipe
import ./places
import ./session
import ./stall
import ./talk
import ./tree { Shared }

// These are all the changes that `has_changed_no_file` has to account for.
claim never uses shared_state.change except [
  commit.new_client,
  commit.open,
  commit.create,
  commit.write_stat,
  commit.remove,
  commit.release,
  commit.close,
  commit.write_file,
  commit.read_pipe,
  commit.write_pipe,
  commit.set_place,
]

// The claims about requests cover every way to take from a pipe, or add to one.
claim never uses pipe.Pipe.read except [tree.Tree.read_pipe]
claim never uses tree.Tree.read_pipe except [commit.read_pipe]
claim never uses commit.read_pipe except [lineup.complete]
claim never uses pipe.Pipe.write except [tree.Tree.write_pipe]
claim never uses tree.Tree.write_pipe except [commit.write_pipe]
claim never uses commit.write_pipe except [lineup.complete]
claim never uses lineup.complete except [lineup.Lineup.begin, lineup.Lineup.resume]
claim never uses lineup.Lineup.begin except [session.Session.answer]

// And every way to end a call's wait.
claim never uses lineup.Lineup.new except [session.Session.new]
claim never uses lineup.Lineup.remove except [session.Session.answer, lineup.Lineup.resume]
claim never uses lineup.Lineup.end_calls_on except [session.Session.answer]
claim never uses lineup.Lineup.abandon_all except [session.Session.answer]

// A place is only set for a waiting call, or given up by a client that's passed over.
claim never uses commit.set_place except [places.Places.update, places.leave_lines]
claim never uses places.leave_lines except [places.Places.mark_left, stall.watch]

// The claims about requests cover every way to change a plain file.
claim never uses file_data.FileData.write except [tree.Tree.write_file]
claim never uses tree.Tree.write_file except [commit.write_file]
claim never uses commit.write_file except [session.Session.answer]
claim never uses tree.Tree.open except [session.Session.answer]
claim never uses tree.Tree.write_stat except [session.Session.answer]

// Every reply that the session makes is sent, and nothing else is.
claim never uses session.Session.answer except [talk.answer_request]
claim never uses lineup.Lineup.resume except [talk.resume_call]
claim never uses listener.Connection.send except [talk.answer_request, talk.resume_call]

data Options is cli.Cli {
  listen: net.Address,        // where clients connect
  max_files: Size = 100_000,  // how many files, directories and pipes the tree may hold
  max_bytes: Size = 1 << 30,  // the limit on their total length
}

// The exit code is 2 for a bad option, and 1 for any other failure.
fn main() {
  Options { listen: address, max_files, max_bytes } = cli.read<Options>("tagtree")
  with Shared = tree.new(tree.Quota { max_files, max_bytes }) {
    has_listened = listener.serve(
      address.host,
      address.port,
      talk.options(max_file_size: max_bytes),
      port => Console.line("listening on {address.line_with_port(port)}"),
      connection => talk.handle_connection(edit connection),
      (_, _) => {},  // 9P has no message for the end of a connection.
    )
    if not has_listened { tasks.quit(1) }
  }
}
