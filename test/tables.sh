#!/bin/sh
# Runs the built program, $PROGRAM, on a grower's farms where the search uses up its effort. Their
# tables depend on just what it tries, so they show whether a quicker version still searches as much.
# A new version may only change them for better ones.
set -eu

# Schedules a farm, and expects this exit code and the table on standard input.
expect_table() {
  expected=$1
  shift
  status=0
  "$PROGRAM" schedule "$@" > table 2> warnings || status=$?
  diff - table
  test "$status" -eq "$expected"
  test "$(tail -n 1 warnings)" = "rotations: the search stopped unsure that this table is the best"
}

expect_table 0 "$(dirname "$0")/../examples/market-garden.farm" --ahead 10 <<END
Schedule
  Field        Now       +1        +2        +3        +4           +5         +6           +7         +8           +9         +10
  Top Meadow   Potatoes  Leeks     Peas      Cabbage   Squash       Clover     Potatoes     Leeks      Carrots*     Peas       Kale
  Long Acre    Cabbage   Carrots*  Clover*   Potatoes  Garlic*      Carrots    Peas         Kale       Squash       Clover     Potatoes
  Pond Field   Clover    Potatoes  Garlic*   Carrots   Peas         Cabbage    Squash       Clover     Potatoes     Garlic*    Carrots
  Barn Side    Peas      Cabbage   Carrots*  Clover*   Sweet corn*  Potatoes*  Leeks        Carrots*   Peas         Cabbage    Squash
  Orchard End  Squash    Clover    Potatoes  Leeks     Carrots*     Clover*    Sweet corn*  Potatoes*  Leeks        Carrots*   Peas
  Low Ground   Peas      Cabbage   Squash    Clover    Potatoes     Garlic*    Carrots      Clover*    Sweet corn*  Potatoes*  Leeks
END

cat > twelve.farm <<END
# A mixed vegetable farm of twelve fields, written as a grower would.
family Solanaceae: wait 3
family Brassicas: wait 3
family Alliums: wait 3
family Legumes: wait 2
family Cucurbits: wait 2
family Umbels: wait 3
family Chenopods: wait 2
family Asters: wait 1
family Grasses: wait 0

crop Ley: Grasses, Apr-Mar
crop Sweet corn: Grasses, May-Sep
crop Rye and vetch: Grasses, Sep-May
crop Potatoes: Solanaceae, Apr-Sep
crop Tomatoes: Solanaceae, May-Oct
crop Peppers: Solanaceae, Jun-Oct
crop Cabbage: Brassicas, Apr-Oct
crop Broccoli: Brassicas, Jul-Oct
crop Sprouts: Brassicas, May-Feb
crop Onions: Alliums, Apr-Aug
crop Garlic: Alliums, Oct-Jul
crop Leeks: Alliums, Jun-Mar
crop Peas: Legumes, Mar-Jul
crop Beans: Legumes, May-Sep
crop Squash: Cucurbits, May-Oct
crop Cucumbers: Cucurbits, May-Sep
crop Carrots: Umbels, May-Oct
crop Parsnips: Umbels, Apr-Feb
crop Beets: Chenopods, Apr-Sep
crop Spinach: Chenopods, Mar-May
crop Lettuce: Asters, Apr-Jul

after Ley: Ley, Solanaceae, Brassicas, Sweet corn
after Sweet corn: Potatoes, Legumes
after Rye and vetch: Cucurbits, Brassicas, Tomatoes
after Solanaceae: Alliums, Legumes, Cucurbits
after Brassicas: Alliums, Umbels, Sweet corn, Chenopods
after Alliums: Umbels, Lettuce, Legumes, Chenopods
after Legumes: Brassicas, Rye and vetch, Solanaceae
after Cucurbits: Umbels, Alliums, Chenopods
after Umbels: Ley, Legumes, Lettuce
after Chenopods: Ley, Legumes, Rye and vetch
after Lettuce: Ley, Rye and vetch, Legumes

want: Ley, Potatoes, Tomatoes, Peppers, Cabbage, Broccoli, Sprouts, Onions, Garlic, Leeks, Peas, Beans, Squash, Cucumbers, Carrots, Parsnips, Beets, Spinach, Lettuce, Sweet corn

field 1 North: Ley, Potatoes, Onions
field 2 North: Peas, Cabbage, Carrots
field 3 North: Beets, Ley, Ley
field 4 North: Tomatoes, Squash, Beets
field 5 Creek: Garlic, Lettuce, Beans
field 6 Creek: Cabbage, Sweet corn, Potatoes
field 7 Creek: Carrots, Beans, Broccoli
field 8 Creek: Ley, Peppers, Cucumbers
field 9 Hill: Squash, Leeks, Peas
field 10 Hill: Sprouts, Parsnips, Ley
field 11 Hill: Onions, Peas, Tomatoes
field 12 Hill: Beans, Cabbage, Spinach

need Potatoes: 1-2
need Tomatoes: 1-1
need Brassicas: 2
need Onions: 1
need Garlic: 1-1
need Carrots: 1
need Squash: 1-2
need Ley: 1-3
END

expect_table 0 twelve.farm <<END
Schedule
  Field    Now        +1         +2           +3           +4           +5
  1 North  Onions     Peas*      Cabbage      Sweet corn*  Potatoes     Squash*
  2 North  Carrots    Ley        Tomatoes*    Squash*      Garlic*      Spinach
  3 North  Ley        Broccoli   Sweet corn*  Potatoes     Onions       Beets
  4 North  Beets      Peas       Sprouts      Onions       Beans*       Tomatoes
  5 Creek  Beans      Tomatoes   Garlic       Carrots*     Ley          Broccoli
  6 Creek  Potatoes   Onions     Peas*        Cabbage      Carrots      Ley
  7 Creek  Broccoli   Garlic*    Beans*       Tomatoes     Squash*      Parsnips
  8 Creek  Cucumbers  Carrots    Ley          Broccoli     Sweet corn*  Potatoes
  9 Hill   Peas       Cabbage    Carrots      Ley          Tomatoes*    Garlic
  10 Hill  Ley        Potatoes*  Squash*      Garlic*      Peas*        Cabbage
  11 Hill  Tomatoes   Squash*    Onions*      Peas*        Cabbage      Carrots
  12 Hill  Spinach    Ley        Potatoes*    Peas*        Sprouts      Onions
END

expect_table 1 twelve.farm --ahead 10 <<END
Schedule
  Field    Now        +1         +2           +3           +4         +5           +6           +7           +8           +9           +10
  1 North  Onions     Peas*      Cabbage      Carrots      Ley        Potatoes*    Peas*        Sprouts      Onions       Beans*       Tomatoes
  2 North  Carrots    Ley        Tomatoes*    Squash*      Carrots*   Ley          Broccoli     Onions*      Beans*       Tomatoes     Squash*
  3 North  Ley        Broccoli   Sweet corn*  Potatoes     Onions     Peas*        Cabbage      Sweet corn*  Potatoes     Garlic*      Spinach
  4 North  Beets      Peas       Cabbage      Sweet corn*  Potatoes   Onions       Carrots*     Ley          Broccoli     Sweet corn*  Potatoes
  5 Creek  Beans      Tomatoes   Squash*      Garlic*      Beans*     Tomatoes     Squash*      Garlic*      Carrots*     Ley          Broccoli
  6 Creek  Potatoes   Onions     Beets        Peas         Cabbage    Sweet corn*  Potatoes     Peas*        Sprouts      Onions       Beets
  7 Creek  Broccoli   Garlic*    Beans*       Tomatoes     Squash*    Garlic*      Peas*        Cabbage      Sweet corn*  Potatoes     Onions
  8 Creek  Cucumbers  Carrots    Ley          Broccoli     Garlic*    Beans*       Tomatoes     Squash*      Garlic*      Peas*        Cabbage
  9 Hill   Peas       Cabbage    Carrots      Ley          Tomatoes*  Squash*      Garlic*      Carrots*     Ley          Broccoli     Garlic*
  10 Hill  Ley        Potatoes*  Onions       Beets        Peas       Sprouts      Onions       Beans*       Tomatoes     Squash*      Parsnips
  11 Hill  Tomatoes   Squash*    Garlic*      Peas*        Cabbage    Carrots      Ley          Tomatoes*    Squash*      Carrots*     Ley
  12 Hill  Spinach    Ley        Potatoes*    Onions       Peas*      Sprouts      Sweet corn*  Potatoes     Peas*        Cabbage      Carrots
Misses
  +3  Brassicas  has 1, needs 2
END

cat >> twelve.farm <<END
book 3 North: Tomatoes, +1
book 9 Hill: Carrots, +2
book 12 Hill: Squash, +4
END

expect_table 1 twelve.farm <<END
Schedule
  Field    Now        +1         +2           +3           +4           +5
  1 North  Onions     Peas*      Cabbage      Sweet corn*  Potatoes     Squash*
  2 North  Carrots    Beans*     Tomatoes     Squash*      Garlic*      Spinach
  3 North  Ley        Tomatoes*  Garlic       Peas*        Cabbage      Carrots
  4 North  Beets      Peas       Sprouts      Onions       Beans*       Tomatoes
  5 Creek  Beans      Cabbage*   Sweet corn*  Potatoes     Onions       Beets
  6 Creek  Potatoes   Garlic*    Peas*        Cabbage      Carrots      Ley
  7 Creek  Broccoli   Onions*    Beets        Peas         Sprouts      Onions
  8 Creek  Cucumbers  Carrots    Ley          Broccoli     Sweet corn*  Potatoes
  9 Hill   Peas       Cabbage    Carrots      Ley          Tomatoes*    Garlic
  10 Hill  Ley        Potatoes*  Squash*      Garlic*      Peas*        Cabbage
  11 Hill  Tomatoes   Squash*    Onions*      Carrots*     Ley          Broccoli
  12 Hill  Spinach    Ley        Ley*         Tomatoes*    Squash*      Parsnips
Misses
  +2  Potatoes  has 0, needs 1-2
END
