// Carries messages between one connection and the broker.
import json { Json }
import net
import tasks
import server/listener { Connection }
import ./broker { Hub }
import ./ledger { ClientId, WorkerId, output_added }
import ./protocol { Fault, FromClient, FromWorker, Notice, Registration, max_line_size }

const batch_size = 64 << 10
const max_read_ahead = 16 * max_line_size

pub const options: listener.Options = listener.Options {
  read_timeout: 60s,
  shutdown_timeout: 5s,
  files_per_connection: 0,
  limits: tasks.Limits { cpu: :per_slice(10s), memory: 128 * max_line_size },
}

// However a connection ends, even in a panic, dropping its session tells the broker.
unique type ClientSession { id: ClientId } cleanup Hub.remove_client(id)
unique type WorkerSession { id: WorkerId } cleanup Hub.remove_worker(id)

// A connection is a worker's if its first line registers, and otherwise it's a client's.
pub fn handle_connection(edit connection: Connection) {
  connection.mark_idle()
  line = connection.read_line(max_line_size)
  {
    if protocol.is_registration(line) and protocol.decode<FromWorker>(line) is :register(it) {
      serve_worker(edit connection, it)
    } else {
      serve_client(edit connection, line)
    }
  } catch Fault(fault) {
    send(edit connection, protocol.encode(Notice.error(fault)))
  }
}

fn serve_client(edit connection: Connection, take first_line: List<u8>) {
  session = ClientSession { id: Hub.add_client() }
  connection.idle_timeout = forever  // A call may take any time. TCP keepalive drops a dead client.
  talk_to_client(edit connection, session.id, first_line) catch end {
    // If it's the broker that ends the connection, the client can still be given its answers.
    if end is Fault(_) | listener.EndReason(:draining | :too_long | :idle | :full) {
      Hub.abandon_calls(session.id)
      while Hub.has_for_client(session.id) {
        send_batch(edit connection, () => Hub.next_for_client(session.id))
      }

      connection.mark_idle()
    }

    fail end
  }
}

fn talk_to_client(edit connection: Connection, client: ClientId, take first_line: List<u8>) {
  var line = first_line
  loop {
    handle_client_line(edit connection, client, line)
    line = send_until_next_line(
      edit connection,
      output_added.derive(Int(client)),
      () => Hub.has_for_client(client),
      () => Hub.next_for_client(client),
    )
  }
}

fn handle_client_line(edit connection: Connection, client: ClientId, line: [u8]) {
  // One bad call needn't cost a client its other calls, so long as it can be answered.
  message = protocol.decode<FromClient>(line) catch fault {
    return Hub.reject(client, protocol.tag_of_call(line) else fail fault, fault.reason)
  }

  match message {
    :call(request) => Hub.submit(client, request, line.size, Clock.monotonic())
    :cancel(call) => Hub.cancel(client, call.id)
    :ping => send(edit connection, protocol.encode(Notice.pong))
  }
}

fn serve_worker(edit connection: Connection, registration: Registration) {
  max_silence = Duration.from_ms(registration.max_silence_ms)
  connection.idle_timeout = max_silence
  connection.read_timeout = max_silence
  connection.write_timeout = max_silence
  session = WorkerSession { id: Hub.add_worker(registration.offer()) }
  send(edit connection, protocol.encode(Notice.registered))
  loop {
    line = send_until_next_line(
      edit connection,
      output_added.derive(Int(session.id)),
      () => Hub.has_for_worker(session.id),
      () => Hub.next_for_worker(session.id, Clock.monotonic()),
    )

    match protocol.decode<FromWorker>(line) {
      :progress(report) => Hub.pass_progress(session.id, report)
      :done(report) => Hub.finish(session.id, :done, report)
      :failed(report) => Hub.finish(session.id, :failed, report)
      :canceled(report) => Hub.finish(session.id, :canceled, report)
      :ping => send(edit connection, protocol.encode(Notice.pong))
      :register(_) => fail Fault { reason: "this worker has already registered" }
    }
  }
}

// Sends the peer its messages as they come, until it sends a line, and returns that.
fn send_until_next_line<T: Json + Owned>(
  edit connection: Connection,
  wake: tasks.Notify,
  has_message: concurrent nonblocking fn() -> Bool,
  next_message: fn() -> T? fails Fault,
) -> List<u8> {
  loop {
    // Lines that have arrived go first, so that input doesn't pile up behind a long outbox.
    if not connection.buffered().has('\n') { send_batch(edit connection, next_message) }
    connection.mark_idle()
    if connection.read_line_or(max_line_size, wake, has_message) is some(line) { return line }
  }
}

fn send_batch<T: Json + Owned>(edit connection: Connection, next_message: fn() -> T? fails Fault) {
  var batch = ""
  while batch.size < batch_size and next_message() is some(message) {
    batch.add(protocol.encode(message))
  }

  if not batch.is_empty() { send(edit connection, batch) }
}

// A peer may be writing too, and read nothing until it has finished. A shutdown cancels this task
// if it's between requests, and that mustn't cut off an answer.
fn send(edit connection: Connection, lines: Str) {
  as_cleanup(() => connection.send_while_reading(lines, max_read_ahead))
}

// The listener calls this whenever a connection ends, unless handle_connection returned normally.
pub fn send_goodbye(socket: net.Conn, end: listener.EndReason) {
  reason = match end {
    :full => "the broker is full"
    :draining => "the broker is shutting down"
    :idle => "the connection was silent for too long"
    :too_long => "a line is longer than {max_line_size} bytes"
    :stopped(_) | :closed | :aborted => return
  }

  _ = Net.write(socket, protocol.encode(Notice.error(Fault { reason })))
}
