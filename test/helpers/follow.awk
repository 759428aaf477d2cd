# Reads a topology and its printed plan, and works out what following the plan does. It uses none of
# the planner's code. Below, v is a vector's name, and c is a CPU's number or "none".

function refuse(why) { print name ": " why; failed = 1 }

# Whether a CPU is in a vector's list.
function allows(v, c,   ranges, ends, n, last) {
  if (limit[v] != "only") return limit[v] == "" || c == from[v]
  for (n = split(list[v], ranges, ","); n > 0; n--) {
    last = split(ranges[n], ends, "-")
    if (ends[1] <= c + 0 && c + 0 <= ends[last]) return 1
  }
  return 0
}

function is_usable(v, c) { return c in capacity && !(c in housekeeping) && allows(v, c) }

function is_at_home(v) { return is_usable(v, from[v]) && node[from[v]] == home[v] }

function is_settled(v,   c) {
  c = from[v]
  if (limit[v] == "fixed") return is_usable(v, c) && fixed_load[c] <= capacity[c]
  return is_at_home(v) && fixed_load[c] + home_load[c] <= capacity[c]
}

function distance(v, c) { return matrix[home[v], column[node[c]]] }

FILENAME == "topology" && $1 == "node" {
  column[$2] = 0
  for (i = 4; i <= NF; i++) matrix[$2, i - 4] = $i
}
FILENAME == "topology" && $1 == "cpu" { node[$2] = $4; capacity[$2] = $6 }
FILENAME == "topology" && $1 == "housekeeping" { for (i = 2; i <= NF; i++) housekeeping[$i] = 1 }
FILENAME == "topology" && $1 == "vector" {
  rate[$2] = $4; home[$2] = $6; from[$2] = to[$2] = $8; limit[$2] = $9; list[$2] = $10
  vectors++
}
FILENAME == "topology" { next }

$1 == "Unplaced," { is_unplaced = 1 }
$1 in rate { listed[$1]++ }
$1 in rate && !is_unplaced { to[$1] = $5; moved++ }
$1 in rate && is_unplaced { to[$1] = "none"; unplaced_row[$1] = $0; unplaced++ }
$2 == "vectors:" { summary = $0; gsub(",", "", summary); next }
$1 in capacity { printed_load[$1] = $5; if ($NF == "unplaced") printed_left[$1] = $(NF - 1) }
$1 == "Rate" { printed_cost_before = $4; printed_cost = $6 }

# Each CPU's load `before` the plan, the `load` that it's assigned, how much of that has `arrived`
# from elsewhere, and what unplaced vectors have `left` on it. Then the totals.
END {
  for (a in column) for (b in column) if (b + 0 < a + 0) column[a]++
  for (v in rate) {
    c = from[v]
    before[c] += rate[v]
    if (limit[v] == "fixed") fixed_load[c] += rate[v]
    else if (is_at_home(v)) home_load[c] += rate[v]
    if (to[v] == "none") { left[c] += rate[v]; continue }
    load[to[v]] += rate[v]
    if (to[v] != c) arrived[to[v]] += rate[v]
    if (c != "none") cost_before += rate[v] * distance(v, c)
    cost += rate[v] * distance(v, to[v])
  }
}
