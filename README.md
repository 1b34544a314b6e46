# Crop Rotation Loops

This program helps a vegetable grower show her crews what comes next in any field. You list your
crops, which of them may follow which, and how many years each family has to stay away. It finds a
few repeating sequences, or rotations, that cover the crops you want. It draws them as loops that
share their common years and branch where they differ, with a marker for each field. It can also
schedule the fields, so that each year has the crops you need.

## Getting started

Run `stet build` in this folder, which writes the program to tmp/main. Then ask for the plan of the
example farm:

    $ tmp/main plan examples/market-garden.farm
    Loops
      A  7 years  Clover > Tomatoes > Garlic > Carrots > Peas > Kale > Squash
      B  6 years  Clover > Potatoes > Leeks > Peas > Cabbage > Squash
    Junctions
      after Clover  Tomatoes (A) or Potatoes (B)
      after Peas    Kale (A) or Cabbage (B)
    Fields
      Top Meadow   now Potatoes  next Leeks (B)
      Long Acre    now Cabbage   next Squash (B)
      Pond Field   now Clover    next Tomatoes (A) or Potatoes (B)
      Barn Side    now Peas      next Kale (A) or Cabbage (B)
      Orchard End  now Squash    next Clover (A, B)
      Low Ground   now Peas      next Kale (A) or Cabbage (B)

After its last year, a loop starts again. A junction is a place where a field may switch loops, so
Pond Field can take either A or B next year. A junction that names its loops, such as "after Peas
(on A, B)", is only for a field that's on one of those.

To draw the same plan, run this and open loops.svg in a web browser. Each year of a loop has a card,
with a calendar and season ticks.

    $ tmp/main draw examples/market-garden.farm -o loops.svg

## The commands

Each command takes the name of a farm file.

- `plan` prints the loops, their junctions, and what each field grows next.
- `draw` makes a picture of that plan, as an SVG.
- `schedule` gives each field a crop for each of the next years. See "The schedule" below.
- `list` prints every rotation once, shortest first. A farm with few rules can have billions.

`--years` is the longest rotation to look for. It's 8 by default, and at most 100. `-o` saves the
result in a file.

The exit code of `plan` and `draw` is 1 if a wanted crop or a field fits no rotation, though the
rest is still planned and drawn. For `schedule`, it's 1 if a need is missed, a field has no row, or
a booking for one of the table's years is left out. For every command, it's 2 for bad input, and 3
if the output couldn't be written.

## The farm file

This farm has every kind of line. To try it, save it as garden.farm.

    # Without this line, the year begins in January.
    year begins: Jan

    # How many years a family has to stay away from a field.
    family Legumes: wait 1
    family Brassicas: wait 2
    family Roots: wait 2

    # A crop has a family, and a season from sowing to clearing. A single month is written alone.
    crop Peas: Legumes, Mar-Jul
    crop Kale: Brassicas, Jun-Dec
    crop Cabbage: Brassicas, Apr-Oct
    crop Carrots: Roots, Apr-Oct
    crop Beets: Roots, Apr-Sep

    # Only these may follow. On either side, a family stands for all of its crops.
    after Peas: Brassicas
    after Kale, Cabbage: Roots
    after Roots: Peas

    # Without a want line, every crop is wanted.
    want: Kale, Cabbage, Carrots

    # How many fields a crop or a family needs each year: at least so many, or the fewest and the
    # most. Only schedule uses these. If the file has no need line, each wanted crop needs 1.
    need Brassicas: 1
    need Carrots: 0-1

    # What a field has grown, oldest first, ending with this year's crop.
    field North: Cabbage, Carrots, Peas
    field South: Kale, Carrots, Peas
    field West: Carrots, Peas, Kale

    # A crop that's settled for one field in one year, from +1 to +10. Only schedule uses these.
    book North: Cabbage, +1

A season is at most 12 months. So `Apr-Mar` is the longest that begins in April, and `Apr-May` is
two months, not fourteen. A single month is written alone, as in `crop Radish: Brassicas, Apr`, and
`Apr-Apr` is bad input.

A field grows one crop in each of the farm's years. A crop belongs to the year that holds most of
its months, or to the year of sowing if they tie. So a southern farm, whose summer runs over New
Year, might say `year begins: Jul`. Seasons are still written with their real months, and each
calendar in the picture begins with that one.

A wait of N years asks for two things between any two crops of a family in one field: at least N
crops of other families, and at least 12 × N months from the month in which the earlier is cleared
to the month in which the later is sown. With a wait of 1, after leeks that are cleared in March,
onions may be sown the next March, but not in February.

Each crop that you list for a field is a whole year. So leave out a cover crop that only fills a
winter, or the waits will seem to be over too soon.

The program only waits for the crops that you list. So give each field one crop more than the longest
wait of any family that has a crop. If that wait is 4, list five: this year's and the four before
it. `plan`, `draw` and `schedule` name all the fields that list fewer, in one line on standard error.
Their advice may be unsafe, but the output and the exit code don't change.

One `need` line ends the default need of every crop, and not just of the one that it names. So once
you write one, a wanted crop with no need of its own may be missing from the schedule.

A booking's year counts from this one, so `+1` is next year. When you add a year to your fields,
lower each booking's year by one, and remove those that were `+1`. A field may have several
bookings, but only one for each year.

## The schedule

Here are the next three years of garden.farm, on loops of up to three years:

    $ tmp/main schedule garden.farm --years 3 --ahead 3
    Schedule
      Field  Now   +1       +2       +3
      North  Peas  Cabbage  Carrots  Peas
      South  Peas  Kale     Beets*   Peas*
      West   Kale  Carrots  Peas     Kale
    Misses
      +2  Brassicas  has 0, needs 1

North has the cabbage that was booked. South leaves the loops to grow beets, since only one field
may have carrots. No field can have a brassica in +2, so that need is missed, and the exit code
is 1.

`--ahead` is how many years to schedule, from 1 to 10. Without it, the table runs to +5 or to your
latest booking, whichever is later.

A row may use any crop and pair that you allowed, wanted or not. A `*` marks a detour, which is a
step that none of `plan`'s loops has. Every row keeps your pairs, seasons and waits, and ends on a
loop that the field could then stay on for ever. A field with no such row gets `-`, counts for no
need, and is named on standard error.

A booked crop goes in its field and year, and looks and counts like any other. It comes before needs
and detours, but not before the rules for a row. Any booking that the table doesn't show is named on
standard error.

- A booking that no such row can have is left out, and the exit code is 1. It may break a wait, or
  be for the table's last year and on no loop. A larger `--ahead` may keep one that's in the last
  year.
- If a field's bookings clash with each other, it keeps as many as it can. The needs and then the
  detours decide which.
- A booking that's later than `--ahead` plays no part in the table or the exit code, so the row may
  not lead to it.

A field counts for its crop's need and for its family's. Among the tables that keep the most
bookings, the better one has fewer fields too few or too many, over all needs and years, and then
fewer detours. The same input always gives the same table. How good it is depends on the farm's
size:

| Fields | Crops | Years | The table |
|-|-|-|-|
| up to 3 | up to 6 | up to 5 | is the very best |
| up to 12 | up to 25 | up to 5 | can't be made better by changing one field's row, and takes at most 10 seconds more than `plan` (usually one or two) |
| more | more | more | is the best that a fixed effort finds |

At any size, the table is at least as good as the one in which each field just carries on round one
loop, so long as every field can, and that has all your bookings for its years. A field goes on from
the loop's year that's safe for it and matches most of its past, counting back from now until they
differ. Ties go to the earlier loop, and then the earlier year.

A farm whose fields have few possible rows, like the market garden, gets the very best table too. If
the search stops unsure that its table is the best, it says so on standard error. That's usual with
many fields, even when the table is the best.

## Limits

The plan has a few loops, but not always the fewest, and they don't always share every year that
they could.

Planning takes longer with more crops, and with a larger `--years`:

| Crops | `--years` | A plan takes |
|-|-|-|
| 40 | 8 | a second or two |
| 150 | 8 | up to a minute |
| 50 | 100 | several seconds |

Two searches have no limit on their time:

- One shows that a crop fits no rotation. That's quick at any `--years` if the few years before and
  after the crop rule it out, which is tested with up to three years on each side. It can be long if
  `--years` is large and there are many families whose waits only just fail to fit.
- The other shows that a field has no row, or none with a booking. It took about a second at most on
  the farms that were built to make it hard.

Names in the picture are sized for Helvetica and Arial. A viewer that has neither font may use a
wider one.

## What's proved

These hold for every farm. They're about what the program works out, between reading your file and
printing or drawing the answer. The proofs only know what the file says, so a crop that you leave
out of a field's past isn't waited for, and a season of more than 12 months can't be written. A wait
always counts both the crops and the months.

Rotations:

- No rotation brings a family back before its wait is over, across the join or on any later lap.
- Each step of a rotation, including the last to the first, is a pair that you listed and whose
  seasons don't overlap. A season is counted in the farm's year that holds most of it.
- No rotation is another one begun in a different year.
- A season keeps its real months, whenever your year begins. Moving it and the year's beginning
  alike leaves it at the same point in your year.

A field's past:

- Before anything is planned or scheduled, there's a warning if any field's past is too short. The
  list of names that's made for it has just those fields.
- If a field isn't on that list, none of your crops that it grew before its listed past can make
  a crop too soon, from next year on.

The plan, for `plan` and `draw`:

- Each selected rotation is a loop, with its own crops in order. The arrows are exactly the loops'
  steps, so each is a pair that you allowed.
- If a field has a marker, it's on the crop that it has now. Once the field has kept to its loop for
  any years that it's told to, it may take any route. No family from its past comes back too soon,
  in those years or afterwards.
- Once the plan is written, the exit code is 0 if every wanted crop is on a loop and every field has
  a marker, and otherwise it's 1.

The schedule:

- A field that has a good row gets a row. A good row has a crop for each year, keeps your pairs,
  seasons and waits after the field's past, and ends on one of the plan's loops, where it can stay
  for ever.
- Without `--ahead`, no booking is later than the table.
- Once the table is written, each booking is in it or gets a warning.
- The misses are exactly the years and needs for which the table has too few or too many fields,
  each with its true count.
- Once the table is written, the exit code is 0 if every field has a row, there's no miss and every
  booking for the table's years is in it, and otherwise it's 1.

## What's checked on every run

For these four rules, a search proposes an answer and the program checks it. Loops that fail the
first check aren't joined in that way. If one of the others failed, the program would stop without a
table.

- No route along the arrows brings a family back too soon, however often it switches loops. The
  check is proved to pass just the safe joins.
- Every row is a good row. The check is proved to pass just the good rows.
- A field's row has as many of its bookings as any good row could, so it has them all if that's
  possible. The row is checked against a number that no good row can beat, which is proved.
- The table is never worse than carrying on round the loops. The year that each field goes on from
  is proved to be the right one.

## What's only tested

These aren't proved:

- The farm file and the options are read correctly, and the answer is printed or drawn correctly,
  including the words of each warning.
- `list` prints each rotation just once, and misses none.
- No wanted crop or field is left out of a plan needlessly.
- A plan stays the same if every season and the year's beginning are moved alike.
- A table is as near to the very best as "The schedule" says, and its `*`s are in the right places.
- A booking that's in the table gets no warning.
- The check against carrying on lays out the right rows, sees whether they have your bookings, and
  adds up each table's misses and detours correctly.

Most are tested against a slow model, on random farms of up to 10 crops, with seasons, `want` lines,
fields and years that begin in any month:

- `list` misses no rotation and prints none twice. No rotation is longer than `--years`, and none is
  selected twice. Every wanted crop and field that can be covered is, and just the others are
  named. These use farms of up to 6 crops.
- The text of `plan` is read back. What each field is told is safe, and it's held no longer than it
  needs to be on its loop. A crew that switches wherever a junction's words fit keeps every rule.
- Moving every season and the year's beginning alike changes nothing that `plan` prints about the
  loops, the junctions and the fields.
- The SVG is read back from its coordinates. Each arrow leaves its card and touches the next, runs
  under none, and has a look that only its loop has. The loops' letters, the calendars, the season
  ticks and the markers are where they belong, and the wheels are apart and on the page.
- The text of `schedule` is read back, with its detours and misses. A field gets a row just when it
  has one. A farm of up to 3 fields and 6 crops gets the best of all its tables, and so does a larger
  one if the search doesn't say that it's unsure. These look only as many years ahead as leaves a
  few thousand tables to try. With up to 12 fields and 3 years, no change to one row is better.
  Each farm is tried with bookings and without. No table is worse than carrying on round the loops,
  on these farms or on ones of up to 30 fields that have been keeping to them.

Examples test the reading of the farm file, the ties between rotations and between places, which
years loops share, how much of a field's past can matter, and the messages and the other exit codes.
The examples on this page are run too. A script schedules farms at the limits in "The schedule",
within their time, and checks that two of them keep their tables from one version to the next.
Another checks the same of the market garden over ten years, and of a farm of twelve fields.

Names are tested to fit their cards and markers at the widths of Helvetica and Arial, in Latin,
Greek and Cyrillic letters. No test runs a browser.

## Changing the program

NOTES.md has the rules that must always hold, and the smaller ones that this page leaves out. Start
reading at src/main.stet, and then at plans.stet or schedules.stet. Each module's tests are beside
it, those of the whole command are in src/command_tests/, and the scripts in test/ run the built
program. A change has to pass `stet prove --thorough` and `stet test --thorough --scripts`.
