// Runs a server's load on a tally and on a plain Map, and compares their answers. Far more keys
// come and go here than in model.tests, and they're of several types.

import random
import tally { Tally }

// `since` is the step at which the key reached its count.
data Standing { count: Int, since: Int }

// Returns each key with its count, in the order that the buckets should have them.
fn ranked<K: Key + Copy + Owned>(plain: Map<K, Standing>) -> List<(K, Int)> {
  entries = plain.entry_list().sorted_by(entry => (entry.value.count, entry.value.since))
  entries.map(entry => (entry.key, entry.value.count))
}

type Both<K: Key + Copy + Owned> { tally: Tally<K>, plain: Map<K, Standing>, steps: Int = 0 }

fn Both.step(edit self, key: K, opens: Bool) {
  count = (@plain.get(key)?.count else 0) + if opens { 1 } else { -1 }
  @steps += 1
  if count > 0 { @plain[key] = Standing { count, since: @steps } } else { @plain.swap_remove(key) }
  if opens {
    expect @tally.increment(key) == count
  } else {
    expect @tally.decrement(key) == if count >= 0 { some(count) } else { none }
  }

  expect @tally.count(key) == max(count, 0) and @tally.size() == @plain.size
}

fn Both.lower(edit self, amount: Int) {
  ran_out = ranked(@plain.filter((_, standing) => standing.count <= amount))
  expect @tally.lower_all(amount) == ran_out.map(((key, _)) => key)
  for _, edit standing in @plain { standing.count -= amount }
  @plain.retain((_, standing) => standing.count > 0)
}

fn Both.expect_same(self) {
  var listed = List<(K, Int)>()
  for bucket in @tally.ascending() {
    expect bucket.size == bucket.keys().count() and bucket.size == @tally.size_at(bucket.count)
    for key in bucket.keys().list() { listed.push((key, bucket.count)) }
  }

  expect listed == ranked(@plain) and @tally.is_empty() == listed.is_empty()
  counts = @plain.map((_, standing) => standing.count)
  expect @tally.highest() == counts.max() and @tally.lowest() == counts.min()
}

fn serve<K: Key + Copy + Owned>(clients: [K], connections: Int, lower_every: Int, seed: Int) {
  var both = Both<K> { tally: Tally<K>.new(), plain: Map() }
  var rng = random.new(seed), open = List<Int>(), opened = 0
  while opened < connections or not open.is_empty() {
    if opened < connections and rng.below(4 * clients.size) >= open.size {
      client = rng.below(if rng.chance(0.2) { min(5, clients.size) } else { clients.size })
      both.step(clients[client], true)
      open.push(client)
      opened += 1
    } else {
      both.step(clients[open.swap_remove(rng.below(open.size))], false)
    }

    if rng.below(lower_every) < 2 { both.expect_same() }
    if both.steps % lower_every == 0 {
      both.lower(if rng.chance(0.8) { 1 } else { rng.below(5) })
    }
  }

  both.expect_same()
}

test "a server's load agrees with a plain Map, with numbers for keys" {
  serve(List.filled_by(5000, client => client * 7919), 20_000, 5000, 1)
}

test "a server's load agrees with a plain Map, with text for keys" {
  serve(List.filled_by(5000, client => "10.0.{client / 256}.{client % 256}"), 20_000, 5000, 2)
}

test "generated loads agree with a plain Map" (seed: u32, size: u8, pace: u8) {
  clients = List.filled_by(1 + 2 * Int(size), client => (client / 2, client % 2 == 0))
  serve(clients, 600, 20 + 2 * Int(pace), seed)
}
