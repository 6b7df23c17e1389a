// One client's open calls, and the messages that it has yet to be sent.
import tasks
import ./high_water { HighWater }
import ./protocol { Answer, CallId, CallRef, Progress, Tag, ToClient }

pub type ClientId = distinct Int

const any_output_added = tasks.Notify.new()

// The task that writes to this client waits on this.
pub fn ClientId.output_added(self) -> tasks.Notify { any_output_added.derive(Int(self)) }

// Tells that task that the client has a new message.
pub fn ClientId.wake(self) { @output_added().wake_all() }

// Messages in the order that they're to be sent.
pub type Outbox { pub readonly messages: Deque<ToClient> = Deque(), pub readonly bytes: i128 = 0 }
  claim @bytes == @messages.items().sum(message => message.size())

fn Outbox.push(edit self, take message: ToClient) {
  @bytes += message.size()
  @messages.push_back(message)
}

fn Outbox.pop(edit self) -> ToClient? {
  message = try @messages.pop_front()
  @bytes -= message.size()
  message
}

fn Outbox.shrink_to_fit(edit self) { @messages.shrink_to_fit() }

pub type Client {
  pub readonly open: Map<Tag, CallId> = Map(),
  pub readonly open_bytes: i128 = 0,  // the total size of the open calls' requests
  pub readonly outbox: Outbox = Outbox {},
  high_water: HighWater = HighWater.new(),  // of its open calls and its messages
  pub readonly made: ProofOnly<List<Tag>> = proof_only([]),  // every call that it has made
  pub readonly sent: ProofOnly<List<ToClient>> = proof_only([]),  // all that has left the outbox
}
  // Each call has exactly one answer, sent or in the outbox, unless it's still open and has none.
  claim every tag: Tag {
    @made.count_of(tag)
      == answers_to(tag, @sent)
        + answers_to(tag, @outbox.messages.items())
        + if @open.has(tag) { 1 } else { 0 }
  }

  // A call is only said to be rejected if it was sent to no worker.
  claim every message in @outbox.messages.items() {
    if message is :answer(answer) and answer.status is :rejected { answer.attempts == 0 }
  }

  // No message is lost, changed or overtaken while it waits in the outbox.
  claim every method { (old self).told().is_prefix_of(@told()) }

// Every message that it has been given, whether or not that has left the outbox.
pub spec fn Client.told(self) -> [ToClient] { @sent + @outbox.messages.items() }

// The latest message in its outbox.
pub spec fn Client.latest(self) -> ToClient? { @outbox.messages.items().last() }

// `next` was at the front of the outbox, and is all that has left it.
pub spec fn is_next_message(next: ToClient?, client: Client, was: Client) -> Bool {
  next == was.outbox.messages.items().first()
    and client.sent == if next is some(message) { was.sent + [message] } else { was.sent }
}

pub spec fn answers_to(tag: Tag, messages: [ToClient]) -> Int {
  messages.count(message => message is :answer(answer) and answer.id == tag)
}

// How many `uncertain` answers to a tag are in its outbox.
pub spec fn Client.times_uncertain(self, tag: Tag) -> Int {
  opaque
  @outbox.messages.items().count(message => {
    message is :answer(answer) and answer.id == tag and answer.status is :uncertain
  })
}

pub fn Client.new() -> Client { Client {} }

pub fn Client.open_call(edit self, tag: Tag, call: CallId, request_size: Size) {
  proved require not @open.has(tag)
  claim @made == old @made + [tag]

  @open[tag] = call
  @open_bytes += request_size
  @made = proof_only(@made + [tag])
}

// Answers a call without opening it.
pub fn Client.reject(edit self, tag: Tag, take reason: Text) {
  proved require not @open.has(tag)
  claim @made == old @made + [tag]

  @made = proof_only(@made + [tag])
  @outbox.push(:answer(Answer { id: tag, status: :rejected, attempts: 0, reason }))
}

pub fn Client.tell_progress(edit self, take progress: Progress) {
  proved require @open.has(progress.id)

  @outbox.push(:progress(progress))
}

pub fn Client.tell_retrying(edit self, tag: Tag) {
  proved require @open.has(tag)
  claim every it: Tag { @times_uncertain(it) == (old self).times_uncertain(it) }

  @outbox.push(:retrying(CallRef { id: tag }))
}

pub fn Client.answer(edit self, take answer: Answer, request_size: Size) {
  proved require @open.has(answer.id)
  proved require answer.status is not :rejected or answer.attempts == 0
  claim every tag: Tag {
    @times_uncertain(tag)
      == (old self).times_uncertain(tag)
        + if old answer.id == tag and old answer.status is :uncertain { 1 } else { 0 }
  }

  @open.swap_remove(answer.id)
  @open_bytes -= request_size
  @outbox.push(:answer(answer))
}

pub fn Client.next_message(edit self) -> ToClient? {
  claim is_next_message(result, self, old self)

  @trim()
  message = try @outbox.pop()
  @sent = proof_only(@sent + [message])
  message
}

// Gives back the room that a burst took. A call that ends leaves a message, so the total only falls
// when one is sent.
fn Client.trim(edit self) {
  items = @open.size + @outbox.messages.size
  @high_water.note(items)
  if not @high_water.should_shrink(items) { return }
  @open.shrink_to_fit()
  @outbox.shrink_to_fit()
}

test "answers leave in the order that they came, and free their tags" {
  var client = Client.new()
  client.open_call("a", CallId(1), 10)
  client.open_call("b", CallId(2), 20)
  client.answer(Answer { id: "b", status: :done, attempts: 1 }, 20)
  expect client.open.keys() == ["a"] and client.open_bytes == 10

  client.answer(Answer { id: "a", status: :expired, attempts: 0 }, 10)
  expect client.next_message() is some(:answer(Answer { id: "b", .. }))
  expect client.next_message() is some(:answer(Answer { id: "a", .. }))
  expect client.next_message() is none and client.outbox.bytes == 0
}
