#!/bin/sh
# Runs the built program, $PROGRAM, on the example farm. It starts in an empty folder.
set -eu

farm="$(dirname "$0")/../examples/market-garden.farm"

"$PROGRAM" list "$farm" --years 5 > list
diff - list <<END
Clover > Sweet corn > Squash
Clover > Sweet corn > Potatoes > Garlic > Carrots
Clover > Sweet corn > Potatoes > Leeks > Carrots
END

"$PROGRAM" plan "$farm" > plan 2> warnings
test ! -s warnings
diff - plan <<END
Loops
  A  7 years  Clover > Tomatoes > Garlic > Carrots > Peas > Kale > Squash
  B  6 years  Clover > Potatoes > Leeks > Peas > Cabbage > Squash
Junctions
  after Clover  Tomatoes (A) or Potatoes (B)
  after Peas    Kale (A) or Cabbage (B)
Fields
  Top Meadow   now Potatoes  next Leeks (B)
  Long Acre    now Cabbage   next Squash (B)
  Pond Field   now Clover    next Tomatoes (A) or Potatoes (B)
  Barn Side    now Peas      next Kale (A) or Cabbage (B)
  Orchard End  now Squash    next Clover (A, B)
  Low Ground   now Peas      next Kale (A) or Cabbage (B)
END

"$PROGRAM" draw "$farm" -o loops.svg
test "$(grep -c "class='year'" loops.svg)" = 10
test "$(grep -o "class='field'" loops.svg | wc -l)" -eq 6

"$PROGRAM" schedule "$farm" > schedule 2> warnings
test ! -s warnings
diff - schedule <<END
Schedule
  Field        Now       +1        +2        +3        +4           +5
  Top Meadow   Potatoes  Garlic*   Carrots   Peas      Cabbage      Squash
  Long Acre    Cabbage   Carrots*  Clover*   Potatoes  Garlic*      Carrots
  Pond Field   Clover    Potatoes  Garlic*   Carrots   Peas         Kale
  Barn Side    Peas      Cabbage   Squash    Clover    Potatoes     Leeks
  Orchard End  Squash    Clover    Potatoes  Garlic*   Carrots      Peas
  Low Ground   Peas      Cabbage   Squash    Clover    Sweet corn*  Potatoes*
END

"$PROGRAM" --help | grep -q usage
