// Carries lines both ways on a connection, so that neither way holds up the other. Lines are read
// while the peer has no room for more, and messages are sent while its lines keep coming.
import json { Json }
import net
import tasks
import server/listener { Connection, EndReason }
import ./protocol { Fault, Notice, max_line_size }

const batch_size = 64 << 10
const max_read_ahead = 16 * max_line_size
const silence_check_interval = 50ms

pub type Link {
  patience: Duration,  // how long the peer may go without reading what it's sent
  batch: Text = "",
  written: Size = 0,  // how much of the batch the socket has taken
  pongs_owed: Size = 0,
  flow: Flow = :clear,
}
  claim @written <= @batch.size

// A link is `blocked` while its socket is full, and `broken` once a write has failed.
type Flow = clear | blocked(give_up_at: MonotonicTime) | broken

pub fn Link.new(patience: Duration) -> Link { Link { patience } }

pub fn Link.owe_pong(edit self) { @pongs_owed += 1 }

// If so, the peer may have only part of a line.
pub fn Link.has_unsent(self) -> Bool { @written < @batch.size }

// Sends the peer its messages as they come, until it sends a line, and returns that. A peer that
// has gone may have left lines behind, so a broken link is read to its end.
pub fn Link.send_until_next_line<T: Json + Owned>(
  edit self,
  edit connection: Connection,
  wake: tasks.Notify,
  has_message: concurrent nonblocking fn() -> Bool,
  next_message: fn() -> T? fails Fault,
) -> List<u8> {
  silent_at = Clock.monotonic() + connection.idle_timeout
  loop {
    @send_what_fits(connection.socket, next_message)
    connection.mark_idle()
    line = match @flow {
      :clear => connection.read_line_or(max_line_size, wake, has_message)
      :broken => some(connection.read_line(max_line_size))
      :blocked(give_up_at) => {
        wait_for_room_or_input(connection, give_up_at, silent_at)
        connection.read_line_or(max_line_size, wake, () => true)
      }
    }

    if take line is some(it) { return it }
  }
}

// Only a read notices that the peer has been silent for too long, so this also ends at `silent_at`.
// If part of a line has put that off, only the connection knows until when, so it's asked often.
fn wait_for_room_or_input(
  connection: Connection,
  give_up_at: MonotonicTime,
  silent_at: MonotonicTime,
) {
  now = Clock.monotonic()
  if give_up_at <= now { fail EndReason.aborted }
  if connection.buffered().has('\n') { return }
  read_at = if now < silent_at { silent_at } else { now + silence_check_interval }
  time_left = min(give_up_at, read_at) - now
  _ = tasks.limit_waits(time_left, () => Net.wait_for_any([connection.socket], [connection.socket]))
}

// Writes until there are no more messages, or the socket takes no more. It never waits.
fn Link.send_what_fits<T: Json + Owned>(
  edit self,
  socket: net.ConnId,
  next_message: fn() -> T? fails Fault,
) {
  while @flow is not :broken and @refill(next_message) {
    :sent(count) = Net.write_some(socket, @batch.bytes[@written..]) else {
      @flow = :broken
      return
    }

    @written += count
    if @has_unsent() {
      if count > 0 or @flow is :clear { @flow = :blocked(Clock.monotonic() + @patience) }
      return
    }

    @flow = :clear
  }
}

// Begins a new batch if the last has been sent, and returns whether there's anything to send.
fn Link.refill<T: Json + Owned>(edit self, next_message: fn() -> T? fails Fault) -> Bool {
  if @has_unsent() { return true }
  var batch = ""
  while batch.size < batch_size and @pongs_owed > 0 {
    batch.add(protocol.encode(Notice.pong))
    @pongs_owed -= 1
  }

  while batch.size < batch_size and next_message() is some(message) {
    batch.add(protocol.encode(message))
  }

  @written = 0
  @batch = batch
  @has_unsent()
}

// Sends all that's left, on a connection that's ending. The peer may be writing too, and read
// nothing until it has finished.
pub fn Link.send_the_rest<T: Json + Owned>(
  edit self,
  edit connection: Connection,
  next_message: fn() -> T? fails Fault,
) {
  while @refill(next_message) {
    connection.send_while_reading(@batch.bytes[@written..], max_read_ahead)
    @written = @batch.size
  }
}
