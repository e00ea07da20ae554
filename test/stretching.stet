// Collects again and again after long tasks have talked in a regular pattern. The clocks have to
// stay about as small as they were.
import ./trace { Trace }

fn check_server() {
  var run = Trace.new(most_bytes: 70_000_000)
  server = run.clocks.start()
  clients = List.filled_by(200, _ => run.clocks.start())
  for step in 0..500_000 {
    client = clients[step % clients.size]
    run.record(client)
    run.tell(client, server)
    run.record(server)
    run.tell(server, client)
  }

  for _ in 0..3 { run.collect() }
  Console.print("server: {run.peak_bytes} bytes of clocks at the peak")
}

fn check_ring(size: Int, most_bytes: Int) {
  var run = Trace.new(:automatic, most_bytes)
  tasks = List.filled_by(size, _ => run.clocks.start())
  for step in 0..1_000_000 {
    run.record(tasks[step % size])
    run.tell(tasks[step % size], tasks[(step + 1) % size])
  }

  for _ in 0..3 { run.collect() }
  Console.print("ring of {size}: {run.peak_bytes} bytes of clocks at the peak")
  for at in 1..run.held.size {
    if run.clocks.compare(run.held[at - 1], run.held[at]) != :before {
      panic("an event isn't before the next")
    }
  }
}

fn main() {
  check_server()
  check_ring(250, 70_000_000)
  check_ring(64, 100_000_000)
}
