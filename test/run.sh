#!/bin/sh
# Runs the built program, $PROGRAM, on the example farm. It starts in an empty folder.
set -eu

farm="$(dirname "$0")/../examples/market-garden.farm"

"$PROGRAM" list "$farm" --years 5 > list
diff - list <<END
Clover > Sweet corn > Squash
Clover > Sweet corn > Potatoes > Garlic > Carrots
Clover > Sweet corn > Potatoes > Leeks > Carrots
END

"$PROGRAM" --help | grep -q usage
