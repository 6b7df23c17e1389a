// The messages on the wire. Each is one line of JSON, whose "type" says which it is.
import json { Json }
import ./matching { Name, Offer, Slots }

pub const max_line_size = 1 << 20

pub type FromWorker = register(Registration) | ping
pub FromWorker is Json { tag = :member("type") }

pub data Registration {
  functions: Set<Name> where 1 <= it.size <= 1000,
  labels: Map<Name, Name> where it.size <= 100 = Map(),
  slots: Slots,
  max_silence_ms: Int where it >= 1 = 30_000,  // After this long, the worker is taken to be lost.
}

pub fn Registration.offer(self) -> Offer {
  Offer { functions: @functions, labels: @labels, slots: @slots }
}

// What the broker says about a connection itself. An error is the connection's last line.
pub type Notice = registered | pong | error(Fault)
pub Notice is Json { tag = :member("type") }

pub data Fault { reason: Text }

// An unknown field is a fault, so that a misspelled one can't go unnoticed.
pub fn decode<T: Json + Owned>(line: [u8]) -> T fails Fault {
  json.decode_strict<T>(line) catch e { fail Fault { reason: e.public_message() } }
}

pub fn encode<T: Json>(message: T) -> Text { json.encode(message) + "\n" }
