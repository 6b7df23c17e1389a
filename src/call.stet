// One open call, and what becomes of it when its worker is lost or gives it up.
import json { RawJson }
import ./client { ClientId }
import ./matching { Need }
import ./protocol { Ending, Job, Request, RetryLimit, Status, Tag }
import ./worker { Worker, WorkerId }

// A call is `reserved` while it has a slot but hasn't left the broker, so it can't have run yet.
pub type Stage = waiting | reserved(WorkerId) | running(WorkerId)

pub data Call {
  client: ClientId,
  tag: Tag,
  need: Frozen<Need>,  // The backlog shares it while the call waits.
  args: RawJson?,
  request_size: Size,
  is_safe: Bool,
  max_retries: RetryLimit?,  // Only an unsafe call may have none.
  deadline: MonotonicTime,
  stage: Stage = :waiting,
  attempts: Size = 0,
  retries_used: Size = 0,     // one for each lost worker that it was sent to
  is_canceled: Bool = false,  // The client has asked for it to stop, and its worker has been told.
}

// The worker whose slot a call has.
pub spec fn worker_of(call: Call) -> WorkerId? {
  if call.stage is :reserved(worker) | :running(worker) { worker } else { none }
}

pub const no_retries_reason: Text = "its worker was lost, and it had no retries left"

// Decides what becomes of a call whose worker is lost. With no answer, it's tried elsewhere.
pub fn answer_if_lost(call: Call) -> (Status, Text?)? {
  if call.stage is not :running(_) { return none }
  if call.is_safe and call.is_canceled { return (:canceled, none) }
  if call.max_retries == call.retries_used { return (:uncertain, no_retries_reason) }

  // An unsafe call never reaches a second worker, whatever its max_retries.
  if call.is_safe { none } else { (:uncertain, none) }
}

// A worker gives up a job when it has asked to retire and says `canceled`, though the call's client
// never did. A safe call that's given up is handed back, to wait for another worker. An unsafe one
// is `canceled`, with `given_up_reason`.
pub spec fn gives_up(worker: Worker, call: Call, ending: Ending) -> Bool {
  worker.phase != :serving
    and ending is :reported(status, _)
    and status == :canceled
    and not call.is_canceled
}

pub fn is_given_up(call: Call, worker: Worker, ending: Ending) -> Bool {
  claim result == gives_up(worker, call, ending)

  ending is :reported(:canceled, _) and not worker.is_serving() and not call.is_canceled
}

pub const given_up_reason: Text = "its worker was retiring"

// The call is safe to repeat, is still wanted, and has a retry left.
pub spec fn may_be_retried(call: Call) -> Bool {
  call.is_safe and not call.is_canceled and call.retries_used < (call.max_retries else 0)
}

// If the worker that was sent the call is lost, nobody will know how it ended.
pub spec fn is_uncertain_if_lost(call: Call) -> Bool {
  not call.is_safe or (not call.is_canceled and not may_be_retried(call))
}

// The call as it waits again, once its worker is lost.
pub spec fn is_recovered(call: Call, was: Call) -> Bool {
  identical(call, Call { ..was, stage: :waiting, retries_used: call.retries_used })
    and if was.stage is :running(_) {
      may_be_retried(was) and call.retries_used == was.retries_used + 1
    } else {
      call.retries_used == was.retries_used
    }
}

pub spec fn asks_the_same(call: Call, was: Call) -> Bool {
  call.client == was.client
    and call.tag == was.tag
    and call.need == was.need
    and identical(call.args, was.args)
    and call.is_safe == was.is_safe
    and call.max_retries == was.max_retries
    and call.deadline == was.deadline
}

// The call is the one that a request asked for, at the time `now`.
pub spec fn is_as_requested(call: Call, request: Request, now: MonotonicTime) -> Bool {
  call.tag == request.id
    and call.need.function == request.function
    and call.need.conditions == request.conditions
    and identical(call.args, request.args)
    and call.is_safe == request.safe
    and (if request.safe and request.max_retries is none {
      call.max_retries == 2
    } else {
      call.max_retries == request.max_retries
    })
    and call.deadline == now + Duration.from_ms(request.timeout_ms)
}

// The job has the call's function and arguments. There's time left, and the job says how much, to
// within a millisecond.
pub spec fn is_job_for(job: Job, call: Call, now: MonotonicTime) -> Bool {
  left = call.deadline - now
  job.function == call.need.function
    and identical(job.args, call.args)
    and left > 0s
    and job.timeout_ms >= 1
    and left.ms() <= job.timeout_ms <= left.ms() + 1
}
