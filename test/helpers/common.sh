# What the scripts in test/ share. A script that loads this goes on in an empty folder, where it
# writes a server to the file `topology`, and the built program, $PROGRAM, writes its plan to `plan`.
helpers=$(cd "$(dirname "$0")/helpers" && pwd)
scratch=$(mktemp -d)
trap 'rm -rf "$scratch"' EXIT
cd "$scratch"

# server SEED CODE
# Writes the topology that this awk code prints. The code may call the functions in server.awk.
server() {
  awk "$(cat "$helpers/server.awk")
  BEGIN { seed = $1; $2 }" > topology
}

# How many seconds `check` allows for a plan. With 0, there's no limit.
limit=0

# set_limit TIMES EXTRA [OPTION...]
# Sets the limit for this machine: so many times what this server takes, and some extra seconds.
set_limit() {
  times=$1 extra=$2
  shift 2
  started=$(date +%s)
  "$PROGRAM" "$@" topology > plan
  limit=$((times * ($(date +%s) - started) + extra))
}

# check NAME EXIT_CODE [OPTION...]
# Plans the server in time, and expects this exit code, and a plan that keeps all of rules.awk.
check() {
  name=$1 expected_code=$2 code=0
  shift 2
  timeout "$limit" "$PROGRAM" "$@" topology > plan || code=$?
  [ "$code" = "$expected_code" ] || refuse "exit code $code, with a time limit of $limit s"
  follow "$(cat "$helpers/rules.awk")" -v exit_code="$code" -v options="$*"
}

# follow CODE [AWK_OPTION...]
# Follows the last plan, and then runs this awk code, which may use what follow.awk has worked out.
follow() {
  program="$(cat "$helpers/follow.awk")
  $1
  END { exit failed }"
  shift
  awk -v name="$name" "$@" "$program" topology plan
}

refuse() {
  echo "$name: $1"
  exit 1
}

expect_line() {
  grep -qxF -- "$1" plan || refuse "expected '$1', but got: $(tail -3 plan)"
}

expect_at_most_unplaced() {
  follow 'END { if (unplaced > most) refuse(unplaced " are unplaced, and not " most " or fewer") }' \
    -v most="$1"
}
