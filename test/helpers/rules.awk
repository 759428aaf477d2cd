# The rules that `check` holds every plan to. This runs after follow.awk.

function check_loads(   c, real) {
  for (c in capacity) {
    if (load[c] > capacity[c]) refuse("CPU " c " is overloaded")
    if (left[c] && arrived[c]) refuse("CPU " c " has an unplaced vector, and took a new one")
    real = load[c] + left[c]
    if (real > capacity[c] && real > before[c]) refuse("following the plan overloads CPU " c)
  }
}

function check_places(   v) {
  for (v in rate) {
    if (listed[v] > 1) refuse(v " is listed twice")
    if (to[v] == "none" && !(v in unplaced_row)) refuse(v " is on no CPU, and is not listed")
    if (to[v] != "none" && !is_usable(v, to[v])) refuse(v " is not on a usable CPU")
    if (is_settled(v) && to[v] != from[v]) refuse(v " was settled, but did not stay")
  }
}

function check_idle_vectors(   v, c) {
  for (v in rate) {
    if (rate[v] > 0) continue
    if (is_usable(v, from[v])) {
      if (to[v] != from[v]) refuse(v " was idle on a usable CPU, but moved")
      continue
    }
    for (c in capacity) {
      if (!is_usable(v, c) || (to[v] != "none" && distance(v, to[v]) <= distance(v, c))) continue
      refuse(v " is idle, but was not sent to a nearest CPU")
      break
    }
  }
}

function check_quiet_vectors(min_rate,   v, c, kept) {
  for (v in rate) {
    if (to[v] == from[v] && (is_settled(v) || rate[v] < min_rate)) kept[from[v]] += rate[v]
  }
  for (v in rate) {
    c = from[v]
    if (rate[v] >= min_rate || to[v] == c || !is_usable(v, c)) continue
    if (kept[c] + rate[v] <= capacity[c]) refuse(v " is quiet, and could have stayed")
  }
}

# No CPU has room for an unplaced vector, and its reason is true.
function check_unplaced(v,   c, largest, most_room, room, cpu, reason) {
  largest = most_room = -1
  for (c in capacity) {
    if (!is_usable(v, c)) continue
    room = left[c] ? 0 : capacity[c] - load[c]
    if (capacity[c] > largest) largest = capacity[c]
    if (room > most_room) most_room = room
  }
  if (rate[v] <= most_room) refuse(v " is unplaced, though a CPU has room for it")
  c = from[v]
  if (is_usable(v, c) && load[c] + rate[v] <= capacity[c]) refuse(v " is unplaced, but fits where it is")

  cpu = limit[v] == "only" ? "usable CPU in its list" : "usable CPU"
  if (limit[v] == "fixed" && largest < 0) reason = "fixed on a housekeeping CPU"
  else if (limit[v] == "fixed") reason = "fixed on a CPU that its fixed vectors overload"
  else if (limit[v] == "only" && largest < 0) reason = "no usable CPU is in its list"
  else if (largest < 0) reason = "there's no CPU outside housekeeping"
  else if (rate[v] > largest) reason = "too busy for any " cpu " (the largest capacity is " largest ")"
  else reason = "no " cpu " has enough room left (the most is " most_room ")"
  if (!index(unplaced_row[v], reason)) refuse("the reason is wrong in: " unplaced_row[v])
}

function check_printed_numbers(   c) {
  for (c in capacity) {
    if (!(c in printed_load) || load[c] != printed_load[c]) refuse("the table is wrong for CPU " c)
    if (left[c] + 0 != printed_left[c] + 0) refuse("the unplaced load is wrong for CPU " c)
  }
  if (summary != vectors " vectors: " (moved + 0) " moved " (unplaced + 0) " unplaced") refuse("wrong: " summary)
  if (cost != printed_cost) refuse("the total is " cost ", and not " printed_cost)
  if (cost_before != printed_cost_before) refuse("the total was " cost_before ", and not " printed_cost_before)
  if (exit_code != (unplaced > 0)) refuse("the exit code is " exit_code ", with " (unplaced + 0) " unplaced")
}

END {
  check_loads()
  check_places()
  check_idle_vectors()
  check_quiet_vectors(sub(/.*--min-rate /, "", options) ? options + 0 : 0)
  for (v in unplaced_row) check_unplaced(v)
  check_printed_numbers()
}
