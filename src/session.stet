// Carries messages between one connection and the broker.
import net
import tasks
import server/listener { Connection }
import ./broker { Hub }
import ./ledger { WorkerId }
import ./protocol { Fault, FromWorker, Notice, Registration, max_line_size }

pub const options: listener.Options = listener.Options {
  shutdown_timeout: 4s,
  files_per_connection: 0,
  limits: tasks.Limits { cpu: :per_slice(10s), memory: 128 * max_line_size },
}

// However a connection ends, even in a panic, dropping its session tells the broker.
unique type WorkerSession { id: WorkerId } cleanup Hub.remove_worker(id)

pub fn handle_connection(edit connection: Connection) {
  connection.mark_idle()
  first_line = connection.read_line(max_line_size)
  {
    :register(registration) = protocol.decode<FromWorker>(first_line)
      else fail Fault { reason: "a worker has to register first" }
    serve_worker(edit connection, registration)
  } catch Fault(fault) {
    connection.send(protocol.encode(Notice.error(fault)))
  }
}

fn serve_worker(edit connection: Connection, registration: Registration) {
  _session = WorkerSession { id: Hub.add_worker(registration.offer()) }
  connection.idle_timeout = Duration.from_ms(registration.max_silence_ms)
  connection.send(protocol.encode(Notice.registered))
  loop {
    connection.mark_idle()
    match protocol.decode<FromWorker>(connection.read_line(max_line_size)) {
      :register(_) => fail Fault { reason: "this worker has already registered" }
      :ping => connection.send(protocol.encode(Notice.pong))
    }
  }
}

// The listener calls this whenever a connection ends, unless handle_connection returned normally.
pub fn send_goodbye(socket: net.Conn, end: listener.EndReason) {
  reason = match end {
    :full => "the broker is full"
    :draining => "the broker is shutting down"
    :idle => "the connection was silent for too long"
    :too_long => "a line is longer than {max_line_size} bytes"
    :stopped(_) | :closed | :aborted => return
  }

  _ = Net.write(socket, protocol.encode(Notice.error(Fault { reason })))
}
