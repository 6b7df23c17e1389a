// Carries messages between one connection and the broker.
import net
import tasks
import server/listener { Connection }
import ./broker { Hub }
import ./client { ClientId }
import ./link { Link }
import ./protocol {
  Fault, FromClient, FromWorker, Notice, ReportStart, max_line_size, too_long_reason,
}
import ./turnstile { in_turn }
import ./worker { WorkerId }

pub const options: listener.Options = listener.Options {
  read_timeout: 60s,
  shutdown_timeout: 5s,
  files_per_connection: 0,
  limits: tasks.Limits { cpu: :per_slice(10s), memory: 128 * max_line_size },
}

// However a connection ends, even in a panic, dropping its session tells the broker.
unique type ClientSession { id: ClientId } cleanup Hub.remove_client(id)
unique type WorkerSession { id: WorkerId } cleanup Hub.remove_worker(id)

// A connection is a worker's if its first line registers, and otherwise it's a client's.
pub fn handle_connection(edit connection: Connection) {
  connection.mark_idle()
  line = connection.read_line(max_line_size)
  {
    if protocol.is_registration(line)
        and take in_turn(() => register(line)) is some((session, max_silence)) {
      drop(line)
      serve_worker(edit connection, session, max_silence)
    } else {
      serve_client(edit connection, line)
    }
  } catch Fault(fault) {
    send_notice(edit connection, :error(fault))
  }
}

fn serve_client(edit connection: Connection, take first_line: List<u8>) {
  session = ClientSession { id: Hub.add_client() }
  connection.idle_timeout = forever  // A call may take any time. TCP keepalive drops a dead client.
  var link = Link.new(options.write_timeout)
  talk_to_client(edit connection, edit link, session.id, first_line) catch end {
    // If it's the broker that ends the connection, the client can still be given its answers.
    if end is Fault(_) | listener.EndReason(:draining | :too_long | :idle | :full) {
      send_last_answers(edit connection, edit link, session.id)
    }

    fail end
  }
}

// A shutdown cancels this task if it's between requests, and that mustn't cut off an answer.
fn send_last_answers(edit connection: Connection, edit link: Link, client: ClientId) {
  Hub.abandon_calls(client)
  as_cleanup(() => link.send_the_rest(edit connection, () => Hub.next_for_client(client)))
  connection.mark_idle()
}

fn talk_to_client(
  edit connection: Connection,
  edit link: Link,
  client: ClientId,
  take first_line: List<u8>,
) {
  var line = first_line
  loop {
    handle_client_line(edit link, client, line)
    line = link.send_until_next_line(
      edit connection,
      client.output_added(),
      () => Hub.has_for_client(client),
      () => Hub.next_for_client(client),
    )
  }
}

// This takes the line, so that it isn't kept while the client is idle.
fn handle_client_line(edit link: Link, client: ClientId, take line: List<u8>) {
  // One bad call needn't cost a client its other calls, so long as it can be answered.
  message = protocol.decode<FromClient>(line) catch fault {
    return Hub.reject(client, protocol.tag_of_call(line) else fail fault, fault.reason)
  }

  match message {
    :call(request) => Hub.submit(client, request, line.size, Clock.monotonic())
    :cancel(call) => Hub.cancel(client, call.id)
    :ping => link.owe_pong()
  }
}

// Also returns how long the worker may be silent.
fn register(line: [u8]) -> (WorkerSession, Duration)? {
  :register(it) = protocol.decode<FromWorker>(line) else return none
  (WorkerSession { id: Hub.add_worker(it.offer()) }, Duration.from_ms(it.max_silence_ms))
}

fn serve_worker(edit connection: Connection, take session: WorkerSession, max_silence: Duration) {
  connection.idle_timeout = max_silence
  connection.read_timeout = max_silence
  connection.write_timeout = max_silence
  var link = Link.new(max_silence)
  {
    send_notice(edit connection, :registered)
    talk_to_worker(edit connection, edit link, session.id)
  } catch end {
    in_turn(() => Hub.remove_worker(session.id))  // Its cleanup couldn't wait for a turn.

    // An error can't follow part of a line, and the rest of that job is no longer wanted.
    if link.has_unsent() { fail listener.EndReason.aborted }
    fail end
  }
}

fn talk_to_worker(edit connection: Connection, edit link: Link, worker: WorkerId) {
  loop {
    line = next_worker_line(
      edit connection,
      edit link,
      worker,
    ) catch listener.EndReason(:too_long) {
      start = protocol.report_start(connection.buffered().first_items(max_line_size))
        else fail listener.EndReason.too_long
      skip_long_line(edit connection, edit link, worker)
      handle_spoiled_report(worker, start, too_long_reason)
      continue
    }

    handle_worker_line(edit link, worker, line)
  }
}

fn next_worker_line(edit connection: Connection, edit link: Link, worker: WorkerId) -> List<u8> {
  link.send_until_next_line(
    edit connection,
    worker.output_added(),
    () => Hub.has_for_worker(worker),
    () => Hub.next_for_worker(worker, Clock.monotonic()),
  )
}

// Drops a line that's too long, a piece at a time. Connection.skip_line would hold up the worker's
// messages until the newline.
fn skip_long_line(edit connection: Connection, edit link: Link, worker: WorkerId) {
  loop {
    connection.skip(max_line_size)
    _ = next_worker_line(edit connection, edit link, worker) catch listener.EndReason(:too_long) {
      continue
    }

    return
  }
}

fn handle_worker_line(edit link: Link, worker: WorkerId, line: [u8]) {
  // One bad report needn't cost a worker its other jobs, so long as it says which job it's about.
  message = protocol.decode<FromWorker>(line) catch fault {
    return handle_spoiled_report(worker, protocol.report_start(line) else fail fault, fault.reason)
  }

  match take message {
    :progress(report) => Hub.pass_progress(worker, report)
    :done(report) => Hub.finish(worker, report.job, :reported(:done, report.value))
    :failed(report) => Hub.finish(worker, report.job, :reported(:failed, report.value))
    :canceled(report) => Hub.finish(worker, report.job, :reported(:canceled, report.value))
    :retire(it) => {
      grace_end = Clock.monotonic() + Duration.from_ms(it.grace_ms)
      in_turn(() => Hub.retire(worker, grace_end))
    }
    :ping => link.owe_pong()
    :register(_) => fail Fault { reason: "this worker has already registered" }
  }
}

fn handle_spoiled_report(worker: WorkerId, start: ReportStart, reason: Str) {
  if start is :ending(job) { Hub.finish(worker, job, :spoiled(reason)) }
}

// This is for before a link begins or after it has ended, even in a shutdown.
fn send_notice(edit connection: Connection, notice: Notice) {
  as_cleanup(() => {
    connection.send(protocol.encode(notice))
    connection.flush()
  })
}

// The listener calls this whenever a connection ends, unless handle_connection returned normally.
pub fn send_goodbye(socket: net.Conn, end: listener.EndReason) {
  reason = match end {
    :full => "the broker is full"
    :draining => "the broker is shutting down"
    :idle => "the connection was silent for too long"
    :too_long => too_long_reason
    :stopped(_) | :closed | :aborted => return
  }

  _ = Net.write(socket, protocol.encode(Notice.error(Fault { reason })))
}
