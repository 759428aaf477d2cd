// How good the plans are for servers that have room, but are too large to search whole.
import ./server_file { Draws, ServerFile, Summary }

// Adds up to `load`, in rates of at most `largest`.
fn rates_for(load: Int, largest: Int, edit draws: Draws) -> List<Int> {
  var rates = List<Int>(), left = load
  while left > 0 {
    rate = min(1 + draws.below(largest), left)
    rates.push(rate)
    left -= rate
  }

  rates
}

// --- Lists that are short of room ---

// Each vector is limited to its home node's CPUs, but is on any CPU now.
fn untuned_server(seed: Int, nodes: Int = 8, width: Int = 4, count: Int = 256) -> ServerFile {
  var server = ServerFile.new(nodes, width), draws = Draws { seed }
  for at in 0..count {
    home = draws.below(nodes)
    rate = 100 + 100 * draws.below(200)
    server.add(rate, home, at % (nodes * width), only: (width * home, width * (home + 1) - 1))
  }

  server
}

// Another such server. Node 0's vectors need 104100 of its one usable CPU.
fn small_untuned_server() -> ServerFile {
  var server = ServerFile.new(4, 2)
  server.lines.push("housekeeping 0")
  rates_and_cpus = """
    35000:3 20000:5 13200:0 10000:4 5000:2 5000:4 5000:4 5000:7 2700:7 1300:3 1100:6 800:0
    55000:5 55000:6 45000:7 15000:6 15000:6 10000:5 5000:0
    45000:3 35000:7 25000:2 10000:2 5000:1 5000:1 5000:7
    15000:3 10000:0 10000:2 10000:3 10000:3 5000:0 5000:1
    """
  for home, line in rates_and_cpus.lines() {
    for word in line.words() {
      [rate, cpu] = word.split(':').filter_map(part => part.to_int()) else panic("it's RATE:CPU")
      server.add(rate, home, cpu, only: (2 * home, 2 * home + 1))
    }
  }

  server
}

test "the default effort leaves out no more vectors than no effort does" {
  server = each(small_untuned_server(), untuned_server(27))
  expect server.plan().unplaced <= server.plan(0).unplaced
}

test "a list that's slightly too small loses one vector, whatever the order of the lines" {
  server = untuned_server(each(88, 27, 32, 66, 86))
  expect server.in_order(each(0..4)).plan().unplaced == 1
}

test "a small server's list that's slightly too small loses one vector, in any order of the lines" {
  expect small_untuned_server().in_order(each(0..20)).plan().unplaced == 1
}

// The fewest that are known are those of a separate search, which was allowed to split vectors.
test "several lists that are too small lose about the fewest, where one wrong choice can lose all" {
  (seed, fewest) = each((197, 9), (30, 16), (1, 7), (63, 8))
  expect untuned_server(seed).in_order(each(0, seed - 1)).plan().unplaced <= fewest + 2
}

test "a CPU is closed at a loss, if leaving out more of its vectors then makes up for that" {
  var server = untuned_server(63, nodes: 4, width: 2, count: 56)
  server.lines.push("housekeeping 0")
  expect server.in_order(each(0..4)).plan().unplaced <= 12
}

test "lists that are far too small lose about the fewest vectors" {
  (seed, fewest) = each((8, 27), (9, 31))
  var server = ServerFile.new(2, 32), draws = Draws { seed }
  server.lines.push("housekeeping 0 32")
  for at in 0..128 {
    home = draws.below(2)
    server.add(100 + 100 * draws.below(200), home, at % 64, only: (32 * home + 1, 32 * home + 4))
  }

  expect server.in_order(each(0..4)).plan().unplaced <= fewest + 3
}

// A server that's built from a plan which leaves out just `extra` vectors. Each of those is on a
// CPU that the plan has no use for, and every other CPU is 85% to 98% full.
fn server_with_extra_vectors(seed: Int, extra: Int) -> ServerFile {
  var draws = Draws { seed }
  (nodes, width) = (4 + draws.below(5), 2 + draws.below(4))
  cpu_count = nodes * width
  var server = ServerFile.new(nodes, width)

  // The lists are the nodes, or else runs of CPUs that overlap. The first is nearly full.
  step = if draws.below(2) == 0 { width } else { 1 }
  closed = List.filled_by(extra, _ => width + draws.below(cpu_count - width))
  for cpu in 0..cpu_count {
    if closed.has(cpu) { continue }
    load = if cpu < width { 98_000 } else { 85_000 + draws.below(13_000) }
    first = min(cpu / step * step, cpu_count - width)
    for rate in rates_for(load, 20_000, edit draws) {
      now = (first + width + draws.below(cpu_count - width)) % cpu_count
      server.add(rate, cpu / width, now, only: (first, first + width - 1))
    }
  }

  for cpu in closed {
    server.add(15_000 + draws.below(5000), 0, cpu, only: (0, width - 1))
  }

  server
}

test "a server with lists leaves out no more vectors than the plan that it was built from" {
  set_time_limit(120s)
  (seed, extra) = (each(1..=25), each(1..=3))
  expect server_with_extra_vectors(seed, extra).in_order(seed).plan().unplaced <= extra
}

// --- Stray vectors on a tuned server ---

// Two sockets of two nodes. Every vector's home is node 0, and they fill its socket exactly, so no
// plan has a lower total. `strays` has those that are on some other CPU.
fn tuned_server(seed: Int, cpus_each: Int, strays: [(Int, Int)]) -> ServerFile {
  rows: List<Text> = ["10 12 32 32", "12 10 32 32", "32 32 10 12", "32 32 12 10"]
  var server = ServerFile.with_rows(rows, cpus_each), draws = Draws { seed }
  stray_cpus = Map.of_pairs(strays)
  for cpu in 0..2 * cpus_each {
    var room = 100_000
    while room > 0 {
      rate = min(1 + draws.below(if draws.below(4) == 0 { 30_000 } else { 1000 }), room)
      server.add(rate, 0, stray_cpus.get(server.vector_count) else cpu)
      room -= rate
    }
  }

  server
}

test "one stray vector on a tuned server takes one move" {
  set_time_limit(120s)
  order = each(0..3)
  expect tuned_server(5, 32, []).in_order(order).plan() == Summary { total: 70_400_000, moves: 0 }
  expect tuned_server(5, 32, [(868, 33)]).in_order(order).plan()
    == Summary { total: 70_400_000, moves: 1 }
}

test "one stray vector takes one move, even beside a vector that can't be placed at all" {
  var server = tuned_server(5, 32, [(868, 33)])
  server.lines.push("housekeeping 127")
  server.lines.push(
    each("vector stuck rate 5 home 3 cpu 127 fixed", "vector huge rate 100001 home 0 cpu 64")
  )
  expect server.plan(1) == Summary { unplaced: 1, total: 70_400_000, moves: 1 }
}

test "any tuned server gets its total back, by at most one move for each stray vector" {
  set_time_limit(120s)
  seed = each(1..=30)
  var draws = Draws { seed: 1000 * seed }
  cpus = tuned_server(seed, 4, []).topology().vectors.values().map(vector => vector.cpu)
  strays = List.filled_by(each(1, 2), _ => (draws.below(cpus.size), draws.below(8)))

  // If two strays share a CPU, no one move may mend it, and that's left to the search.
  touched = Set.of(strays.map(((at, _)) => cpus[at]) + strays.map(((_, cpu)) => some(cpu)))
  if strays.size > 1 and touched.size < 2 * strays.size { return }
  plan = tuned_server(seed, 4, strays).in_order(seed).plan()
  expect plan.total == 8_800_000 and plan.moves <= strays.size
}

// --- Hot vectors that small ones have to make way for ---

test "a hot vector goes home, however many small ones have to make way" {
  (cpus_each, count, rate, expected) = each(
    (2, 20, 1000, Summary { total: 1_740_000, moves: 11 }),
    (2, 200, 100, Summary { total: 1_740_000, moves: 101 }),
    (16, 20, 1000, Summary { total: 13_920_000, moves: 88 }),
  )
  var server = ServerFile.new(2, cpus_each)
  for pair in 0..cpus_each / 2 {
    server.add(90_000, 0, cpus_each + pair)
    for at in 0..2 * count {
      server.add(rate, 1, 2 * pair + at % 2, only: (2 * pair, 2 * pair + 1))
    }
  }

  expect server.in_order(each(0..4)).plan() == expected
}

// A server that's built from a plan with every vector as near home as its list allows, whose total
// is returned too. Its hot vectors are then sent to the other node, and its small ones are spread
// over their lists, which are runs of CPUs that may overlap.
fn server_with_hot_vectors(seed: Int) -> (ServerFile, Int) {
  var draws = Draws { seed }
  (width, largest) = (2 + draws.below(3), 500 + draws.below(3000))
  cpus_each = width * (1 + draws.below(3))
  step = if draws.below(2) == 0 { width } else { 1 }
  var server = ServerFile.new(2, cpus_each), total = 0
  for cpu in 0..cpus_each {
    hot = if cpu % width == 0 { 60_000 + draws.below(25_000) } else { 0 }
    if hot > 0 { server.add(hot, 0, cpus_each + cpu) }
    first = min(cpu / step * step, cpus_each - width)
    for rate in rates_for(85_000 - hot, largest, edit draws) {
      server.add(rate, 1, first + draws.below(width), only: (first, first + width - 1))
    }

    total += 10 * hot + 21 * (85_000 - hot)
  }

  (server, total)
}

test "a server with hot vectors gets the total of the plan that it was built from" {
  set_time_limit(120s)
  seed = each(1..=30)
  (server, total) = server_with_hot_vectors(1000 * seed)
  plan = server.in_order(seed).plan(10)
  expect plan.unplaced == 0 and plan.total == total
}

// --- Quiet vectors on crowded CPUs ---

// CPUs 0 and 1 are all but full of settled vectors. Of the two quiet ones on CPU 0, only usb has
// anywhere to go.
fn server_with_crowded_cpu() -> ServerFile {
  var server = ServerFile.new(2, 256)
  for cpu in 2..512 {
    for _ in 0..16 { server.add(1200, cpu / 256, cpu) }
  }

  server.lines.append([
    "vector a rate 99100 home 0 cpu 0",
    "vector b rate 99500 home 0 cpu 1",
    "vector sata rate 900 home 1 cpu 0 only 0-1",
    "vector usb rate 500 home 1 cpu 0",
  ])
  server
}

test "the quiet vector that leaves a large server's crowded CPU is one that fits elsewhere" {
  set_time_limit(120s)
  expect server_with_crowded_cpu().in_order(each(0..3)).plan(min_rate: 1000)
    == Summary { total: 99_929_900, moves: 1 }
}

test "when all vectors are quiet, the overloaded CPUs shed those that fit elsewhere" {
  var server = ServerFile.new(2, 32), draws = Draws { seed: each(39, 13, 28) }
  for at in 0..256 {
    home = draws.below(2)
    server.add(1 + draws.below(if draws.below(8) == 0 { 100_000 } else { 20_000 }), home, at % 64)
  }

  expect server.in_order(each(0..10)).plan(min_rate: 1_000_000_000).unplaced == 0
}

// A server that's built from a plan which places every vector. Each even CPU is nearly full of
// quiet ones, some with short lists, and is crowded by a few more that the plan has on the next
// CPU. That has little other room, and its own vectors may be too large to be quiet.
fn server_with_crowded_cpus(seed: Int, min_rate: Int) -> ServerFile {
  var draws = Draws { seed }
  pairs = 6 + draws.below(10)
  var server = ServerFile.new(2, pairs)
  for cpu in 0..2 * pairs by 2 {
    // None is at home, so none is settled.
    away = 1 - cpu / pairs
    room = 1000 + draws.below(4000)
    for rate in rates_for(100_000 - room, min_rate - 1, edit draws) {
      server.add(rate, away, cpu, only: if draws.below(3) == 0 { (cpu, cpu + 1) } else { none })
    }

    strays = List.filled_by(1 + draws.below(3), _ => room + 1 + draws.below(2000))
    for rate in strays { server.add(rate, away, cpu) }
    for rate in rates_for(92_000 - strays.sum(), 50_000, edit draws) {
      server.add(rate, 1 - (cpu + 1) / pairs, cpu + 1)
    }
  }

  server
}

test "a server with crowded CPUs places every vector, like the plan that it was built from" {
  set_time_limit(120s)
  (seed, min_rate) = (each(1..=25), each(20_000, 60_000))
  server = server_with_crowded_cpus(1000 * seed, min_rate).in_order(seed)
  expect server.plan(10, min_rate).unplaced == 0
}
