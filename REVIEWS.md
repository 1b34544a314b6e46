# Reviews

## 2027-01-09, of 0cfa88c (after bookings)

**No bug found.**

### What I tried
- 11,700 random farms of up to 7 crops and 9 fields, against a brute force written for this review.
  It checked `list`, `plan`'s loops and what it leaves out, each row, `*`, miss and booking warning,
  and the exit codes. No change to one row was better, and on 9,900 the table was the very best.
- 76 farms with no bookings got the same output as from the build before bookings. Adding bookings
  later than `--ahead` changed neither the table nor the exit code.
- Times: on 370 farms of 12 fields and 25 crops, `schedule` never took 5 seconds more than `plan`.
  With up to 80 crops or 200 fields, at up to `--ahead 10`, it never took 6 more.
- Malformed `book` lines, huge waits, CRLF, a file joined to itself, output piped back in, odd names
  (markup, Persian, emoji, 3,000 letters), `-o` through links to the farm file, and a full disk.
  I looked at the example's picture in a browser.

### For the owner to decide
These aren't bugs, as the documents allow them or don't say, but each could hurt. The worst is
first. "The example" is examples/market-garden.farm.

1. **Should a season of more than 12 months be possible, or refused?** Sprouting broccoli that's
   sown in April and cleared the next April would be written `Apr-Apr`. That's read as one month,
   and `Apr-May` as two. With the file below, `plan` says "next Peas" and exits 0 with no warning,
   though the broccoli is still there in March. Its wait is counted from a year too early, too.

       family Brassicas: wait 1
       family Legumes: wait 1
       crop Broccoli: Brassicas, Apr-Apr
       crop Peas: Legumes, Mar-Jul
       after Broccoli: Peas
       after Peas: Broccoli
       field North: Broccoli

2. **Should a row keep a later booking possible?** Add `book Pond Field: Garlic, +6` to the example.
   `schedule` gives that field Potatoes in +1, says only that the booking is later than the table,
   and exits 0. Grow them, and next year no row has Garlic in +5, even at `--ahead 10`. With
   `--ahead 6` from the start it would have had Tomatoes, and kept the booking. The ticket asks for
   this, so for now `--ahead` has to reach the last booking.
3. **Should a past that's too short get a warning?** Add `field New: Potatoes` to the example, and
   `plan` says "next Leeks". Given that field's whole past, `Garlic, Carrots, Clover, Potatoes`, it
   says "on no loop", as Leeks are too soon. README.md asks for five crops here, but the program
   takes fewer without a word, and only one of the example's own fields has five.
4. **Should a booking be lost just because it's in the table's last year?** Add
   `book Low Ground: Sweet corn, +4` to the example. `--ahead 5` keeps it. `--ahead 4` gives Potatoes
   and exit 1, as Sweet corn is on no loop. The warning is the same as for a broken wait,
   so it doesn't say that one more year would do. This is NOTES.md's first question.
5. **Should a large farm's table be at least as good as staying on the loops?** Give the example 52
   fields, four at each year of loops A and B, each with a lap as its past. Let each crop need just
   as many fields as have it now. Staying on the loops meets every need with no detour, and booking
   those rows gives exit 0. Without the bookings, `--ahead 10` gives 3 misses, 9 detours and exit 1.
   Of 120 random farms made in that way, 19 got needless misses, up to 22. All 19 had 26 fields or
   more, and said that the search was unsure, but that's said of good tables too.
6. **Is it all right that finding no rotation is slow at a large `--years`?** Take six families with
   waits of 3, 3, 4, 6, 7 and 8, each with one May-Sep crop, where anything may follow anything.
   `plan` rightly finds none. That takes a second at `--years 30`, 7 at 50 and 46 at 100.

## 2027-01-09, of a9f526a (a second look, at larger farms and the picture)

**One bug found.** It's a matter of time, and I saw no wrong answer.

### Bug: one crop that plainly fits nowhere holds up the whole plan for minutes
In this farm Lettuce may only come between two brassicas, whose wait is three years.

    family Brassicas: wait 3
    family Legumes: wait 2
    family Nightshades: wait 3
    family Alliums: wait 3
    family Roots: wait 2
    family Cucurbits: wait 2
    family Grasses: wait 1
    family Salads: wait 1
    crop Cabbage: Brassicas, Apr-Oct
    crop Kale: Brassicas, Jun-Dec
    crop Sprouts: Brassicas, Apr-Dec
    crop Cauliflower: Brassicas, May-Nov
    crop Broccoli: Brassicas, Apr-Sep
    crop Turnips: Brassicas, Jul-Nov
    crop Swede: Brassicas, May-Dec
    crop Kohlrabi: Brassicas, Apr-Aug
    crop Peas: Legumes, Mar-Jul
    crop Potatoes: Nightshades, Apr-Sep
    crop Onions: Alliums, Mar-Aug
    crop Carrots: Roots, Apr-Oct
    crop Squash: Cucurbits, May-Oct
    crop Sweet corn: Grasses, May-Sep
    crop Lettuce: Salads, Mar-Sep
    after Brassicas, Peas, Potatoes, Onions: Peas, Potatoes, Onions, Carrots, Squash, Sweet corn
    after Carrots, Squash, Sweet corn: Peas, Potatoes, Onions, Carrots, Squash, Sweet corn
    after Peas, Lettuce: Brassicas
    after Brassicas: Lettuce

**The right answer** is the loops for the other 14 crops, "no rotation of up to 18 years has
Lettuce" and exit 1, in a second or so. Lettuce's two neighbors rule it out at any length. Without
the Kohlrabi line the program says just that, in 0.2 s at `--years 18` and in 1 s at 100.

**What it did:** `plan` took this long to give that answer.

| `--years` | 8 | 14 | 16 | 18 | 20 |
|-|-|-|-|-|-|
| Time | 0.1 s | 2 s | 15 s | 3 to 4 minutes | I stopped it after 15 minutes |

A grower who's told "no rotation of up to 8 years has Lettuce" would naturally try more years. The
wait is as long if Lettuce isn't wanted but a field has it now, for `schedule` too, and it's paid
again for each such field. A farm of the same shape with 11 brassicas and 10 other crops took a
minute at `--years 13`, and I stopped it after 200 s at 14.

README.md does say that this search has no limit, but it expects a long one from a large `--years`
and many waits that only just fail to fit, as in question 6 above. Here the waits fit easily, so I
count it as a bug. None of my random farms ran into it.

### What I tried
- 360 farms of up to 48 real vegetables and 24 fields, at `--years` 8 to 20. `draw` took about 5 s
  at most. Read back from its coordinates, no arrow ran under a card or a marker. I looked at two in
  a browser. With 300 fields it took up to 10 s, and with 144 crops up to 42.
- 300 more such farms, whose years begin in any month, following `plan`'s advice from one year to
  the next for three years. Every route in each picture, each marker and each field's next crop was
  safe, and no field lost its place. My own search confirmed 3,807 of the crops and fields that were
  left out, and gave up on 69.
- 600 farms, following `schedule` for four years. Each row kept the pairs and waits, and no field
  lost its row.
- `list` at `--years` 9 to 14 matched a brute force on 1,903 farms, with 759,168 rotations.
- A search for the slowest `schedule` of 12 fields and 25 crops, with and without bookings, through
  1,085 farms. It found none that took 2 s more than `plan`.
- The example cut short at every byte, UTF-16, Latin-1 and CR line ends, the largest needs,
  characters that XML forbids, bad options, and `-o` to a hard link or a folder. Interrupting `list
  -o` keeps the old file, but leaves a hidden one beside it (71 MB after 3 s) until that name is
  next saved.

### For the owner to decide
These go on from the six above, which are still open.

7. **Should a winter cover crop count as a whole year of a wait?** NOTES.md says to list a cover
   crop as a crop, and each listed crop is a year. So one that only fills the winter between two
   summer crops makes the past look longer than it was. Add the lines below to the example, for a
   field that had those five crops in three summers. `plan` says "next Tomatoes (A) or Potatoes (B)"
   and exits 0, though that's two years between nightshades and their wait is 3. Without the two
   Ryes it says "next Sweet corn". Nothing tells the grower to leave them out.

       crop Rye: Grasses, Oct-Mar
       field New: Potatoes, Rye, Squash, Rye, Clover

8. **Should one `need` line cancel the needs of all the other wanted crops?** The example wants
   Tomatoes, but its schedule has none in any field or year, with no miss and exit 0. README.md's
   "Without a need line, each wanted crop needs 1" means none in the whole file, but could be read
   as none for that crop.
