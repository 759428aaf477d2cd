test "a list has just the CPUs of its ranges, however they overlap" (ends: List<(u8, u8)>) {
  ranges = ends.map(((a, b)) => CpuRange { first: a, last: Int(a) + b % 20 })
  list = CpuList.new(ranges)
  for id in 0..300 {
    expect list.has(id) == ranges.any(range => range.first <= id <= range.last)
  }
}

test "a range may be as wide as CPU numbers go" {
  list = CpuList.new([CpuRange { first: 3, last: Int.max_value() }, CpuRange { first: 1, last: 1 }])
  expect list.has(each(1, 3, Int.max_value())) and not list.has(0) and not list.has(2)
}
