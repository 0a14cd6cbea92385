// What the server knows about one connection, and how it answers each request. Nothing here waits.
import shared_state
import ./protocol { Fid, MessageSize, Name, Refusal, Reply, Request, max_message_size, no_fid }
import ./tree { NodeId, Shared, root }

const max_handles = 65_536

data Handle { node: NodeId, user: Name }

pub type Session {
  pub readonly has_version: Bool = false,
  pub readonly message_size: MessageSize = max_message_size,
  handles: Map<Fid, Handle> = Map(),
}

pub fn Session.new() -> Session { Session {} }

pub fn Session.answer(edit self, request: Request) -> Reply {
  @perform(request) catch refusal { :error(refusal) }
}

fn Session.perform(edit self, request: Request) -> Reply fails Refusal {
  if not @has_version and request is not :version(_, _) { fail Refusal.no_version }
  match request {
    :version(message_size, version) => @negotiate(message_size, version)
    :auth => fail Refusal.no_auth
    :attach(fid, auth_fid, user, tree_name) => @attach(fid, auth_fid, user, tree_name)
    :invalid(refusal) => fail refusal
  }
}

// Starts the session afresh, even if no version is then agreed.
fn Session.negotiate(edit self, offered_size: u32, version: Str) -> Reply {
  @has_version = false
  @handles.clear()
  @message_size = MessageSize.of(min(Int(offered_size), max_message_size))
    else fail Refusal.message_size_too_small

  // A client that offers a dialect, such as 9P2000.L, is offered the plain protocol in return.
  @has_version = version.cut('.').0 == "9P2000"
  :version(u32(@message_size), if @has_version { "9P2000" } else { "unknown" })
}

fn Session.attach(edit self, fid: Fid, auth_fid: Fid, user_name: Str, tree_name: Str) -> Reply {
  if auth_fid != no_fid { fail Refusal.no_auth }
  if tree_name != "" and tree_name != "/" { fail Refusal.unknown_tree }
  user = Name.of(user_name) else fail Refusal.bad_user
  @check_unused(fid)
  @handles[fid] = Handle { node: root, user }
  :attach(shared_state.read(Shared, tree => tree.qid(root)))
}

fn Session.check_unused(self, fid: Fid) {
  if fid == no_fid or @handles.has(fid) { fail Refusal.fid_in_use }
  if @handles.size >= max_handles { fail Refusal.too_many_fids }
}
