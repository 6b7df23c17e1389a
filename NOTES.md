# Notes

## Open questions
- **Who may connect?** The spec names no sign-in, so anyone who reaches the port may call any
  function, or register as a worker and so see others' arguments. Listen on a private network.
- **Should retries stop before the deadline?** The spec gives no limit, so a safe call is retried
  until its deadline, even if it's what crashes each worker. Its client is told of every retry, and
  can cancel.
- **May a rare worker be kept idle?** We decided not. It gets a common call when no commoner worker
  is free, so a rare call may then wait for a slot.

## Rules that must always hold
1. Every call from a connected client gets exactly one final answer, and nothing after it.
2. A call that isn't marked safe to repeat never reaches a second worker.
3. A worker never holds more unanswered jobs than it has slots.
4. A worker never gets a call for a function that it doesn't offer, or whose conditions it fails.
5. I'm never told that my call didn't run when it may have.
6. No call waits while a worker that suits it has a free slot, or stays open past its deadline.
