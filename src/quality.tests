// How good the plans are for servers that have room, but are too large to search whole.
import ./servers { Draws, Server }

// Each vector is limited to its home node's CPUs, but is on any CPU now.
fn untuned_server(seed: Int) -> Server {
  var server = Server.new(8, 4), draws = Draws { seed }
  for at in 0..256 {
    home = draws.below(8)
    server.add(100 + 100 * draws.below(200), home, at % 32, only: (4 * home, 4 * home + 3))
  }

  server
}

// Another such server. Node 0's vectors need 104100 of its one usable CPU.
fn small_untuned_server() -> Server {
  var server = Server.new(4, 2)
  server.lines.push("housekeeping 0")
  rates_and_cpus = """
    35000:3 20000:5 13200:0 10000:4 5000:2 5000:4 5000:4 5000:7 2700:7 1300:3 1100:6 800:0
    55000:5 55000:6 45000:7 15000:6 15000:6 10000:5 5000:0
    45000:3 35000:7 25000:2 10000:2 5000:1 5000:1 5000:7
    15000:3 10000:0 10000:2 10000:3 10000:3 5000:0 5000:1
    """
  for home, line in rates_and_cpus.lines() {
    for word in line.words() {
      [rate, cpu] = word.split(':').filter_map(part => part.to_int()) else panic("it's RATE:CPU")
      server.add(rate, home, cpu, only: (2 * home, 2 * home + 1))
    }
  }

  server
}

test "the default effort leaves out no more vectors than no effort does" {
  server = each(small_untuned_server(), untuned_server(27))
  expect server.plan().unplaced <= server.plan(0).unplaced
}

test "a list that's slightly too small loses one vector, whatever the order of the lines" {
  server = untuned_server(each(88, 27, 32, 66, 86))
  expect server.in_order(each(0..4)).plan().unplaced == 1
}

test "so does one on a small server" {
  expect small_untuned_server().in_order(each(0..20)).plan().unplaced == 1
}

test "lists that are far too small lose about the fewest vectors" {
  (seed, fewest) = each((8, 27), (9, 31))
  var server = Server.new(2, 32), draws = Draws { seed }
  server.lines.push("housekeeping 0 32")
  for at in 0..128 {
    home = draws.below(2)
    server.add(100 + 100 * draws.below(200), home, at % 64, only: (32 * home + 1, 32 * home + 4))
  }

  expect server.in_order(each(0..4)).plan().unplaced <= fewest + 3
}
