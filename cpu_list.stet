// A set of CPU numbers, given as ranges that may be of any width.
pub module

import ./topology { CpuId }

// Both ends are included.
pub data CpuRange { first: CpuId, last: CpuId } where first <= last

pub spec fn covers(ranges: [CpuRange], id: Int) -> Bool {
  any range in ranges { range.first <= id <= range.last }
}

// The search copies vectors often, so their copies share one list.
pub type CpuList { ranges: Frozen<List<CpuRange>> }
  claim are_apart(@ranges.value)

pub CpuList is Equal

spec fn are_apart(ranges: [CpuRange]) -> Bool {
  every i in 0..ranges.size {
    every j in i + 1..ranges.size { ranges[i].last < ranges[j].first }
  }
}

// The ranges may come in any order, and may overlap.
pub fn CpuList.new(ranges: [CpuRange]) -> CpuList {
  claim every id: CpuId { result.has(id) == covers(ranges, id) }

  sorted = ranges.sorted_by(range => range.first)
  var merged = List<CpuRange>()
  for at, range in sorted {
    invariant every done in merged {
      every later in sorted[at..] { done.first <= later.first }
    }

    invariant every id: CpuId { covers(merged, id) == covers(sorted[..at], id) }

    if merged.last() is some(top) and range.first <= top.last {
      merged[merged.size - 1] = CpuRange { first: top.first, last: max(top.last, range.last) }
    } else {
      merged.push(range)
    }
  }

  CpuList { ranges: Frozen.of(merged) }
}

pub fn CpuList.has(self, id: CpuId) -> Bool {
  claim result == covers(@ranges.value, id)

  ranges = @ranges.value
  ranges.get(ranges.partition_point(range => range.last < id)) is some(range) and range.first <= id
}
