// Follows each caller's output until it reaches their machine. That a write has returned says
// nothing of this, since the system will buffer megabytes for a caller who isn't reading.
import net
import shared_state
import tasks
import server/listener
import ./callers { CallerId }
import ./calls { CallId }
import ./exchange { Shared }

// How long a caller may read nothing of what's waiting, on a link that's up and on one that's down.
pub const max_stall = 1m
pub const max_stall_when_down = 2m

// A write counts in full while it's still waiting for room, so `received_on` can be this far out.
const max_write_size = 4 << 10

fn received_on(socket: net.Conn) -> Int { Net.bytes_written(socket) - Net.unacked_bytes(socket) }

fn socket_of(caller: CallerId) -> net.ConnId? {
  key = try shared_state.read(Shared, state => state.callers.socket_of(caller))
  key.id()
}

// Keeps a connection's writes short, even if it holds several replies back to send them together.
pub type Writer { unflushed: Size = 0 }

pub fn Writer.new() -> Writer { Writer {} }

pub fn Writer.send(edit self, edit connection: listener.Connection, text: Str) {
  for piece in text.bytes.chunks(max_write_size) {
    if @unflushed + piece.size > max_write_size {
      connection.flush()
      @unflushed = 0
    }

    connection.send(piece)
    @unflushed += piece.size
  }
}

// Tells the exchange how far the other end of a call has got, before it judges a speaker's words.
pub fn check_on_hearer(speaker: CallerId, call: CallId) {
  hearer = shared_state.read(Shared, state => {
    other = try state.hearer_of(speaker, call)
    if state.callers.may_be_behind(other) { some(other) } else { none }
  }) else return

  count = received_on(socket_of(hearer) else return)
  shared_state.change(Shared, (state, _) => state.callers.note_received(hearer, count))
}

// A caller who has output waiting. Their time starts again if any of this changes.
data Stall { caller: CallerId, received: Int, is_link_down: Bool }

// Disconnects the callers who read nothing for too long, until its task is canceled.
pub fn drop_stalled_callers() {
  var first_seen = Map<Stall, MonotonicTime>()
  while tasks.sleep(1s) is :woke {
    earlier = replace(edit first_seen, Map())
    now = Clock.monotonic()
    for caller in shared_state.read(Shared, state => state.callers.ids()) {
      socket = socket_of(caller) else continue
      if Net.unacked_bytes(socket) == 0 { continue }

      is_link_down = shared_state.read(Shared, state => state.is_link_down(caller))
      stall = Stall { caller, received: received_on(socket), is_link_down }
      since = earlier.get(stall) else now
      first_seen[stall] = since
      limit = if is_link_down { max_stall_when_down } else { max_stall }
      if now - since >= limit { Net.cancel_holder(socket) }
    }
  }
}
