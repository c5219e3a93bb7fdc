# The other scripts source this.

# Converts the game in `code` and `big` within $1 seconds, with any further options, and prints its
# report. The data has to come out as `little`, and the saved layouts have to restore it.
round_trip() {
  seconds=$1
  shift
  timeout "$seconds" "$PROGRAM" convert code big --out converted --save-layouts layouts "$@"
  cmp converted little
  "$PROGRAM" apply layouts converted --out restored
  cmp restored big
}

# Has the script $1 write the largest game of the shape $2. The rest is for round_trip, whose report
# goes to `report`.
check_largest() {
  echo "$2"
  python3 -B "$(dirname "$0")/$1" "$2" 16777216
  shift 2
  round_trip "$@" > report
}
