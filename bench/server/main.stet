// Times a tally of a server's open connections per client, with text and with numbers for keys.
// To run only some of the loads, name them, as in `server busy-text small-int`.

import random { Rng }
import tally { Tally }

// `skew` is the share of connections that favor the busy clients. The rest come from anyone.
data Server { clients: Int, open_at_once: Int, skew: F64 = 0.2, connections: Int = 20_000_000 }

const busy = Server { clients: 1_000_000, open_at_once: 2_000_000 }
const small = Server { clients: 1_000, open_at_once: 5_000 }

// How many steps there are from one of these to the next.
const glance_every = 1_000
const survey_every = 100_000
const lower_every = 1_000_000

data Step { client: u32, opens: Bool }

// `open` has the client of each open connection.
type Traffic { server: Server, rng: Rng = random.new(1), open: List<u32> = [], opened: Int = 0 }

fn Traffic.pick_client(edit self) -> u32 {
  if not @rng.chance(@server.skew) { return u32(@rng.below(@server.clients)) }

  // The nth busiest client is picked about 1/n as often as the busiest.
  rank = F64(@server.clients + 1).pow(@rng.float()).to_int_clamped(1, @server.clients)
  u32(rank - 1)
}

// Connections close in any order, and the more there are, the likelier it is that one does.
fn Traffic.next(edit self) -> Step? {
  if @opened < @server.connections and @rng.below(2 * @server.open_at_once) >= @open.size {
    client = @pick_client()
    @open.push(client)
    @opened += 1
    return Step { client, opens: true }
  }

  if @open.is_empty() { return none }
  Step { client: @open.swap_remove(@rng.below(@open.size)), opens: false }
}

// `digest` depends on every answer and on their order, so two builds can be compared by it.
type Monitor<K: Address> { tally: Tally<K>, steps: Int = 0, digest: Int = 0 }

fn mix(edit digest: Int, answer: Int) { digest = digest *% 31 +% answer }

fn Monitor.watch(edit self, addresses: [K], steps: [Step]) {
  for batch in steps.chunks(glance_every) {
    for step in batch {
      address = addresses[step.client]
      if step.opens { @tally.increment(address) } else { @tally.decrement(address) }
      mix(edit @digest, @tally.highest() else 0)
      mix(edit @digest, @tally.lowest() else 0)
      if @tally.leaders().first() is some(leader) { mix(edit @digest, leader.summary()) }
    }

    @steps += batch.size
    @glance(addresses[batch[0].client])
    if @steps % survey_every == 0 {
      for bucket in @tally.ascending() { mix(edit @digest, bucket.size) }
    }

    if @steps % lower_every == 0 { @lower() }
  }
}

// Reads the ten busiest clients, and how many have the same count as this one.
fn Monitor.glance(edit self, address: K) {
  mix(edit @digest, @tally.size_at(@tally.count(address)))
  var seen = 0
  for bucket in @tally.descending() {
    for client in bucket.keys() {
      mix(edit @digest, client.summary())
      seen += 1
      if seen == 10 { return }
    }
  }
}

fn Monitor.lower(edit self) {
  for client in @tally.lower_all() { mix(edit @digest, client.summary()) }
}

trait Address: Key + Copy + Owned {
  from_ip(ip: u32) -> Self
  summary(self) -> Int
}

Int is Address {
  fn from_ip(ip: u32) -> Int { ip }
  fn summary(self) -> Int { self }
}

Text is Address {
  fn from_ip(ip: u32) -> Text { ip.be_bytes().map(byte => "{byte}").join(".") }
  fn summary(self) -> Int { @size * 256 + (@bytes.last() else 0) }
}

// The steps are drawn a batch at a time, and drawing them isn't timed.
fn measure<K: Address>(name: Str, server: Server) {
  if not Env.args().is_empty() and not Env.args().any(arg => arg == name) { return }

  addresses = List.filled_by(server.clients, client => K.from_ip(u32(client + 1) *% 0x9e37_79b1))
  var traffic = Traffic { server }, monitor = Monitor { tally: Tally<K>.new() }
  var steps = List<Step>(), spent = 0s
  loop {
    steps.clear()
    while steps.size < survey_every and traffic.next() is some(step) { steps.push(step) }
    if steps.is_empty() { break }
    spent += time(() => monitor.watch(addresses, steps))
  }

  spent += time(() => while not monitor.tally.is_empty() { monitor.lower() })
  each_ns = spent.float_seconds() * 1e9 / F64(monitor.steps)
  Console.print("{name}: {spent.ms()} ms, {each_ns.to_fixed(1)} ns a step, digest {monitor.digest}")
}

fn time(work: fn()) -> Duration {
  start = Clock.monotonic()
  work()
  Clock.monotonic() - start
}

fn main() {
  measure<Text>("busy-text", busy)
  measure<Int>("busy-int", busy)
  measure<Text>("small-text", small)
  measure<Int>("small-int", small)

  // These have fewer keys at a time, and far more of their steps open or close a bucket.
  measure<Text>("busy-skewed-text", Server { ..busy, skew: 1.0 })
  measure<Int>("busy-skewed-int", Server { ..busy, skew: 1.0 })
  measure<Int>("small-skewed-int", Server { ..small, skew: 1.0 })
}
