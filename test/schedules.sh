#!/bin/sh
# Runs the built program, $PROGRAM, on the farms that are hardest to schedule at each size.
set -eu
. "$(dirname "$0")/farms.sh"

# Schedules a farm within so many seconds, and expects this exit code.
schedule() {
  seconds=$1 expected=$2
  shift 2
  status=0
  timeout "$seconds" "$PROGRAM" schedule "$@" > table 2> warnings || status=$?
  test "$status" -eq "$expected"
}

# Prints what's said of these fields, on a farm where each needs so many crops.
short_pasts() {
  echo "rotations: a field needs $1 crops listed, counting this year's, but these have fewer: $2"
}

# Three fields can each grow a different one of the six crops every year, and the search is sure.
for wait in 0 1 2 3 4; do
  make_farm 6 1 "$wait" 3 > small.farm
  schedule 10 1 small.farm
  test "$(grep -c 'has 0, needs 1' table)" -eq 15
  test "$(cat warnings)" = "$(if [ "$wait" -gt 0 ]; then short_pasts $((wait + 1)) '1, 2, 3'; fi)"
done

# README.md allows 10 seconds on top of the plan's, but these plans are quick. Each field can only
# grow a needed crop once, so every year's misses tempt the search in vain.
make_farm 25 1 4 12 > medium.farm
for family in 21 22 23; do echo "need F$family: 12"; done >> medium.farm
schedule 10 1 medium.farm
test "$(sed -n '3,14p' table | grep -o 'C2[123]\.1' | wc -l)" -eq 36
mv table first-table
schedule 10 1 medium.farm
cmp table first-table

# A new version may only change this table, or the large one, for a better one.
test "$(cksum < table)" = "2592979753 1000"

# Each field books a needed crop for every year, but its wait lets it keep just one, whichever suits.
for field in $(seq 12); do seq -f "book $field: C21.1, +%g" 5; done >> medium.farm
schedule 10 1 medium.farm
test "$(sed -n '3,14p' table | grep -o 'C2[123]\.1' | wc -l)" -eq 36
test "$(grep -c 'C21.1 is booked' warnings)" -eq 48

make_farm 25 1 4 12 > medium.farm
schedule 10 1 medium.farm
test "$(grep -c 'has 0, needs 1' table)" -eq 65

# A large farm, as far ahead as is allowed. An exit code of 0 says that every need is met.
make_farm 12 4 3 200 > large.farm
schedule 60 0 large.farm --ahead 10
test "$(cksum < table)" = "236214123 17142"
test "$(head -n 1 warnings)" = "$(short_pasts 4 "$(seq -s ', ' 200)")"

# Each field books five crops, each for two years running. It can keep either year of each.
for field in $(seq 200); do
  for year in $(seq 10); do
    echo "book $field: C$(((field + (year + 1) / 2) % 12 + 1)).2, +$year"
  done
done >> large.farm
schedule 60 1 large.farm --ahead 10
test "$(grep -c 'is booked' warnings)" -eq 1000

# Prints four fields for each year of a loop, each with a lap as its past.
fields_round() {
  for _ in "$@"; do
    oldest=$1
    shift
    set -- "$@" "$oldest"
    for _ in 1 2 3 4; do
      count=$((count + 1))
      echo "field F$count: $(echo "$@" | sed 's/ /, /g')"
    done
  done
}

# The example's loops, with 52 fields that meet every need by just staying on them.
grep -v '^need\|^field' "$(dirname "$0")/../examples/market-garden.farm" > even.farm
for need in Clover:8 Tomatoes:4 Garlic:4 Carrots:4 Peas:8 Kale:4 Squash:8 Potatoes:4 Leeks:4 Cabbage:4; do
  echo "need $need-${need#*:}"
done >> even.farm
count=0
fields_round Clover Tomatoes Garlic Carrots Peas Kale Squash >> even.farm
fields_round Clover Potatoes Leeks Peas Cabbage Squash >> even.farm
schedule 60 0 even.farm --ahead 10
test "$(grep -c '^  F[0-9]' table)" -eq 52
test "$(grep -c '[*]' table)" -eq 0
test ! -s warnings

# The only way to the loop opens after eight years, and there are just seven families to fill them.
make_farm 7 8 30 > closed.farm
cat >> closed.farm <<END
family Gate: wait 9
family Grass: wait 0
crop Gate: Gate, May-Sep
crop Grass: Grass, May-Sep
after $(seq -s ', ' -f 'F%g' 7): Gate
after Gate, Grass: Grass
want: Grass
field Stuck: Gate, C1.1
END
schedule 60 1 closed.farm --ahead 10
grep -q 'ends on a loop for Stuck' warnings

# With another way to the loop the field has a row, but still can't keep a booking of the gate.
cat >> closed.farm <<END
after F1: Grass
book Stuck: Gate, +9
book Stuck: Grass, +10
END
schedule 60 1 closed.farm --ahead 10
diff - warnings <<END
$(short_pasts 31 Stuck)
rotations: Gate is booked for Stuck in +9, but the table doesn't have it
END
