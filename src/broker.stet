// The state that all connections share.
import ./matching { Offer }

pub shared port Hub = Broker { add_worker, remove_worker }

pub type WorkerId = distinct Int
pub type Broker { workers: Map<WorkerId, Offer> = Map(), next_id: Int = 1 }

pub fn Broker.new() -> Broker { Broker {} }

pub fn Broker.add_worker(edit self, take offer: Offer) -> WorkerId {
  id = WorkerId(@next_id)
  @next_id += 1
  @workers[id] = offer
  id
}

pub fn Broker.remove_worker(edit self, id: WorkerId) { @workers.swap_remove(id) }
