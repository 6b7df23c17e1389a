// The proofs don't cover what keeps the backlog small.
import ./matching { Condition, Label }

test "workers that come and go leave no seats or audiences behind" {
  offer = Offer { functions: Set.of(["add"]), labels: Map.of_pairs([("gpu", "yes")]), slots: 1 }
  var backlog = Backlog.new()
  for n, label in ["gpu", "disk"] {
    need = Need { function: "add", conditions: [Condition.present(Label { label })] }
    backlog.add(need, CallId(n), Audience {})
  }

  for n in 0..100 {
    backlog.add_worker(WorkerId(n), offer)
    expect backlog.next(WorkerId(n)) == CallId(0)
    backlog.remove_worker(WorkerId(n), offer)
    expect backlog.roster.seated.size == 1
    expect backlog.lanes.all((_, lane) => lane.audience == Audience {})
  }
}
