// A program that uses the package. Node 0 publishes some documents, and gossip spreads references
// to them over a bad network. Each document is freed when the last node has finished with it.
import weighted { Cluster, Options, Report, Simulation }

const node_count = 4
const titles = ["atlas", "ledger", "novel"]

// The number of times that each document is read and passed on, after which the gossip dies down.
const rounds = 40

data Document { title: Text, reads: Int = 0 }

fn gossip(batch_size: Int, on_freed: fn(Int, Document)) -> Report {
  simulation = Simulation { seed: 1, max_delay: 10, repeat_percent: 20, batch_wait: 20 }

  // A weight this small runs out quickly, to show the forwarders at work.
  var cluster =
    Cluster<Document>.new(node_count, simulation, Options { fresh_weight: 8, batch_size })
  for title in titles { cluster.send(cluster.create(0, Document { title }), 1) }

  while not cluster.is_quiet() {
    cluster.tick()

    while cluster.next_arrival() is some(arrived) {
      var ref = arrived
      edit document = cluster.get(ref.object) else panic("a reference keeps its object alive")
      document.reads += 1
      if document.reads <= rounds {
        for hop in 1..=2 {
          neighbor = u32((ref.holder + hop) % node_count)
          cluster.send(cluster.split(edit ref), neighbor)
        }
      }

      cluster.release(ref)
    }

    while cluster.next_freed() is some(freed) { on_freed(cluster.now(), freed.value) }
  }

  cluster.report
}

fn main() {
  batched = gossip(64, (tick, document) => {
    Console.print("tick {tick}: {document.title} was freed after {document.reads} reads")
  })

  Console.print("\n{batched}\n")
  unbatched = gossip(1, (_, _) => {})
  Console.print("Without batches, the returns take {unbatched.return_messages} messages.")
}
