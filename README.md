# Crop Rotation Loops

Finds repeating crop sequences from what may follow what, selects a few that cover the crops you
want, and draws them as loops that share their common years and branch where they differ. The
picture has a calendar with season ticks for each year, and a marker for each field.

    stet build    # writes tmp/main
    tmp/main draw examples/market-garden.farm -o loops.svg
    tmp/main plan examples/market-garden.farm
    tmp/main list examples/market-garden.farm --years 5

- `draw` makes the SVG. Open it in a web browser.
- `plan` says the same in text: the loops, their junctions, and what each field grows next.
- `list` prints every rotation once, shortest first. A farm with few rules can have billions.

`--years` is the longest rotation to look for, and is 8 by default. `-o` saves the result.

The exit code is 1 if a wanted crop or a field fits no rotation, though the rest is still planned
and drawn. It's 2 for bad input, and 3 if the output couldn't be written.

## The farm file

    # A family stays away from a field for this many whole years.
    family Legumes: wait 1
    family Brassicas: wait 2
    family Roots: wait 2

    # A crop has a family, and a season from sowing to clearing.
    crop Peas: Legumes, Mar-Jul
    crop Kale: Brassicas, Jun-Dec
    crop Cabbage: Brassicas, Apr-Oct
    crop Carrots: Roots, Apr-Oct

    # Only these may follow. On either side, a family stands for all of its crops.
    after Peas: Brassicas
    after Kale, Cabbage: Carrots
    after Carrots: Peas

    # Without a want line, every crop is wanted.
    want: Kale, Cabbage

    # What a field has grown, oldest first, ending with this year's crop.
    field North: Cabbage, Carrots, Peas

Give each field as many years as your longest wait, since the program only knows of those you list.

## What's proved

These hold for the farm as it was read.

- No rotation brings a family back before its wait is over, across the join or on any later lap.
- Each step of a rotation, including the last to the first, is a pair that the farm allows. Which
  pairs it allows, from the `after` lines and the seasons, is only tested.
- A rotation has one possible start, so none is another begun in a different year.
- No route through joined loops brings a family back too soon, however often it switches. That's
  checked at each join, and the check is proved to accept exactly the safe ones.
- A field's place is on its present crop. If it keeps to one loop for as long as it's told, no
  route from there brings back a family from its past too soon.

## What's only tested

- Against a slow model, on small random farms: that `list` misses no rotation and prints none
  twice, that every crop and field that can be covered is, and that joining keeps each loop whole
  and adds no arrow.
- By examples: reading the farm file, that loops share the years they can, and that the text and the
  picture show the plan that was made.

The selection is a few loops, and not always the fewest. A plan for 40 crops takes a second or two,
and one for 150 about a minute. Showing that a crop fits no rotation can take longer, if the waits
are nearly as long as the number of families.
