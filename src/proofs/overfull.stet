// Why `finish` ends.
part of overfull

// Whether a vector may yet have to be sent back. One that has been is never evicted again.
spec fn is_loose(placement: Placement, name: Str) -> Bool {
  placement.lifted.has(name)
    or (placement.vectors.get(name)?.cpu is some(id)
      and arrives_on(placement.topology, placement.vectors, name, id))
}

spec fn loosens_none(before: Placement, after: Placement) -> Bool {
  every name: Text { is_loose(before, name) or not is_loose(after, name) }
}

spec fn count_loose(placement: Placement) -> Int {
  claim result >= 0

  placement.topology.vectors.keys().sum(name => Int(is_loose(placement, name)))
}

proof fn fewer_are_loose(before: Placement, after: Placement, sent: Str) {
  require identical(before.topology, after.topology), loosens_none(before, after)
  require before.lifted.has(sent), not is_loose(after, sent)
  claim count_loose(after) < count_loose(before)
}
