# Reviews

## 2027-01-09, of 0cfa88c (after bookings)

**No bug found.**

### What I tried
- 11,700 random farms of up to 7 crops and 9 fields, against a brute force written for this review.
  It checked `list`, `plan`'s loops and what it leaves out, each row, `*`, miss and booking warning,
  and the exit codes. No change to one row was better, and on 9,900 the table was the very best.
- 76 farms with no bookings got the same output as from the build before bookings. Adding bookings
  later than `--ahead` changed neither the table nor the exit code.
- Times: on 370 farms of 12 fields and 25 crops, `schedule` never took 5 seconds more than `plan`.
  With up to 80 crops or 200 fields, at up to `--ahead 10`, it never took 6 more.
- Malformed `book` lines, huge waits, CRLF, a file joined to itself, output piped back in, odd names
  (markup, Persian, emoji, 3,000 letters), `-o` through links to the farm file, and a full disk.
  I looked at the example's picture in a browser.

### For the owner to decide
These aren't bugs, as the documents allow them or don't say, but each could hurt. The worst is
first. "The example" is examples/market-garden.farm.

1. **Should a season of more than 12 months be possible, or refused?** Sprouting broccoli that's
   sown in April and cleared the next April would be written `Apr-Apr`. That's read as one month,
   and `Apr-May` as two. With the file below, `plan` says "next Peas" and exits 0 with no warning,
   though the broccoli is still there in March. Its wait is counted from a year too early, too.

       family Brassicas: wait 1
       family Legumes: wait 1
       crop Broccoli: Brassicas, Apr-Apr
       crop Peas: Legumes, Mar-Jul
       after Broccoli: Peas
       after Peas: Broccoli
       field North: Broccoli

2. **Should a row keep a later booking possible?** Add `book Pond Field: Garlic, +6` to the example.
   `schedule` gives that field Potatoes in +1, says only that the booking is later than the table,
   and exits 0. Grow them, and next year no row has Garlic in +5, even at `--ahead 10`. With
   `--ahead 6` from the start it would have had Tomatoes, and kept the booking. The ticket asks for
   this, so for now `--ahead` has to reach the last booking.
3. **Should a past that's too short get a warning?** Add `field New: Potatoes` to the example, and
   `plan` says "next Leeks". Given that field's whole past, `Garlic, Carrots, Clover, Potatoes`, it
   says "on no loop", as Leeks are too soon. README.md asks for five crops here, but the program
   takes fewer without a word, and only one of the example's own fields has five.
4. **Should a booking be lost just because it's in the table's last year?** Add
   `book Low Ground: Sweet corn, +4` to the example. `--ahead 5` keeps it. `--ahead 4` gives Potatoes
   and exit 1, as Sweet corn is on no loop. The warning is the same as for a broken wait,
   so it doesn't say that one more year would do. This is NOTES.md's first question.
5. **Should a large farm's table be at least as good as staying on the loops?** Give the example 52
   fields, four at each year of loops A and B, each with a lap as its past. Let each crop need just
   as many fields as have it now. Staying on the loops meets every need with no detour, and booking
   those rows gives exit 0. Without the bookings, `--ahead 10` gives 3 misses, 9 detours and exit 1.
   Of 120 random farms made in that way, 19 got needless misses, up to 22. All 19 had 26 fields or
   more, and said that the search was unsure, but that's said of good tables too.
6. **Is it all right that finding no rotation is slow at a large `--years`?** Take six families with
   waits of 3, 3, 4, 6, 7 and 8, each with one May-Sep crop, where anything may follow anything.
   `plan` rightly finds none. That takes a second at `--years 30`, 7 at 50 and 46 at 100.
