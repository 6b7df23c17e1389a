// Keeps a crowd of workers that come or go at once from holding everyone else up. Each takes little
// time, but a line that arrived after theirs would wait for them all. So once they've had a stint,
// the rest wait while the broker catches up.
import tasks

const stint = 50ms
const pause = 20ms

const stint_ended = tasks.Notify.new()
const pause_ended = tasks.Notify.new()

pub shared port Turnstile = Stint { is_over, spend, restart }

pub type Stint { spent: Duration = 0s }

pub fn Stint.new() -> Stint { Stint {} }

pub fn Stint.is_over(self) -> Bool { @spent >= stint }

pub fn Stint.spend(edit self, time: Duration) {
  @spent += time
  if @is_over() { stint_ended.wake_all() }
}

pub fn Stint.restart(edit self) {
  @spent = 0s
  pause_ended.wake_all()
}

// This waits even in a shutdown, when every worker goes at once and clients are owed their answers.
pub fn in_turn<R, E>(work: fn() -> R fails E) -> R fails E {
  _ = as_cleanup(() => pause_ended.wait_until(forever, () => not Turnstile.is_over()))
  start = Clock.monotonic()
  outcome = work()
  Turnstile.spend(Clock.monotonic() - start)
  outcome
}

// Ends each pause, until this task is canceled.
pub fn keep_turning() {
  while stint_ended.wait_until(forever, () => Turnstile.is_over()) {
    _ = tasks.sleep(pause)
    Turnstile.restart()
  }
}

test "a stint's workers go straight through, and the next waits for the pause"
    with Turnstile = Stint.new() {
  start = Clock.monotonic()
  times = tasks.cancel_when(
    () => List.filled_by(5, _ => in_turn(() => {
      Turnstile.spend(stint / 2)
      Clock.monotonic() - start
    })),
    keep_turning,
  )

  expect times == [0s, 0s, pause, pause, pause * 2]
}

test "a task that's being stopped still waits for its turn" with Turnstile = Stint.new() {
  start = Clock.monotonic()
  Turnstile.spend(stint)
  at = tasks.cancel_when(() => tasks.limit_waits(0s, () => in_turn(Clock.monotonic)), keep_turning)
  expect at - start == pause
}
