#!/bin/sh
# Runs the built program, $PROGRAM, on farms where anything may follow anything.
set -eu
. "$(dirname "$0")/farms.sh"

# Each rotation has 7 of the 10 crops, and 7 starts: 10 * 9 * 8 * 7 * 6 * 5 * 4 / 7 of them.
make_farm 10 1 6 > ten.farm
"$PROGRAM" list ten.farm --years 7 > list
test "$(wc -l < list)" -eq 86400
test "$(sort -u list | wc -l)" -eq 86400

# These 48 crops have far too many rotations to try. Six loops of 8 years are the fewest that
# could cover them. An exit code of 0 says that every crop and field is on a loop.
make_farm 12 4 3 > large.farm
for field in $(seq 12); do echo "field $field: C1.1, C2.2, C$field.3"; done >> large.farm
"$PROGRAM" draw large.farm -o large.svg
test "$(grep -o "class='field'" large.svg | wc -l)" -eq 12

grep -v '^field' large.farm > no-fields.farm
test "$("$PROGRAM" plan no-fields.farm | grep -c ' 8 years ')" -eq 6

# The longest search that's allowed, on a farm that has no rotation, and on the example.
make_farm 2 1 2 > none.farm
"$PROGRAM" list none.farm --years 100 > list
test ! -s list
status=0
"$PROGRAM" plan none.farm --years 100 > plan || status=$?
test "$status" -eq 1
test ! -s plan
"$PROGRAM" draw "$(dirname "$0")/../examples/market-garden.farm" --years 100 -o long.svg

# Lettuce may only come between two brassicas, whose wait is three years.
cat > lettuce.farm <<END
family Brassicas: wait 3
family Legumes: wait 2
family Nightshades: wait 3
family Alliums: wait 3
family Roots: wait 2
family Cucurbits: wait 2
family Grasses: wait 1
family Salads: wait 1
crop Cabbage: Brassicas, Apr-Oct
crop Kale: Brassicas, Jun-Dec
crop Sprouts: Brassicas, Apr-Dec
crop Cauliflower: Brassicas, May-Nov
crop Broccoli: Brassicas, Apr-Sep
crop Turnips: Brassicas, Jul-Nov
crop Swede: Brassicas, May-Dec
crop Kohlrabi: Brassicas, Apr-Aug
crop Peas: Legumes, Mar-Jul
crop Potatoes: Nightshades, Apr-Sep
crop Onions: Alliums, Mar-Aug
crop Carrots: Roots, Apr-Oct
crop Squash: Cucurbits, May-Oct
crop Sweet corn: Grasses, May-Sep
crop Lettuce: Salads, Mar-Sep
after Brassicas, Peas, Potatoes, Onions: Peas, Potatoes, Onions, Carrots, Squash, Sweet corn
after Carrots, Squash, Sweet corn: Peas, Potatoes, Onions, Carrots, Squash, Sweet corn
after Peas, Lettuce: Brassicas
after Brassicas: Lettuce
END
status=0
timeout 30 "$PROGRAM" plan lettuce.farm --years 100 -o plan 2> warnings || status=$?
test "$status" -eq 1
test "$(cat warnings)" = "rotations: no rotation of up to 100 years has Lettuce"
for crop in $(sed -n '/^crop Lettuce/d; s/^crop \([A-Za-z]*\).*/\1/p' lettuce.farm); do
  grep -q "$crop" plan
done

cat >> lettuce.farm <<END
want: Cabbage
field Salad Bed: Sweet corn, Peas, Sweet corn, Lettuce
END
timeout 30 "$PROGRAM" schedule lettuce.farm --years 20 --ahead 1 > table
diff - table <<END
Schedule
  Field      Now      +1
  Salad Bed  Lettuce  Cabbage*
END
