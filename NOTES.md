# Notes

## Rules that must always hold
1. No family is sown in a field until its full wait has passed since it was cleared there. A wait of N years asks for N crops of other families in between, and 12 × N months from clearing to sowing. That holds however many times a crew goes round a rotation, whichever arrows it follows and however often it switches loops. Nothing that keeps the wait is refused as too soon.
2. A crop only comes after one that I said it may follow.
3. The same rotation, started in another year or gone round twice, is never counted twice, and the list misses none.
4. Every crop that I want is on a loop, unless no rotation of that length can hold it, and then I'm told.
5. A field's marker is on the crop that it has now, and what it's told to grow next is safe after what it really grew.
6. Every field whose past is too short is named.
7. Moving every season and the year's beginning by the same number of months changes no rotation, junction or advice.
8. Every row of a schedule keeps my pairs, seasons and waits, after all the past that I listed, and ends where the field can stay on a loop for ever. No need or booking outranks that, and a field that has such a row gets one.
9. The misses are exactly where the table differs from my needs.
10. Every booking is either in the table or named on standard error.
11. My table is never worse than carrying on round the loops, as README.md defines that, if every field can and that has all my bookings for its years.
12. Over the same years, a new version only changes a farm's table for a better one.

## Other rules
These are the rules that neither SPEC.md nor README.md gives.

### The farm file and the options
- Lines can be in any order, and names in any case. A name can't have a comma or a colon. If a crop and a family have the same name, it means the crop. A `#` only starts a comment at the start of a line.
- A second `year begins` line is bad input.
- A wait of 0 lets a family follow itself.
- If a crop would still be in the ground after the month in which the next is sown, that pair isn't used, and the command says so. Overlaps and waits both go by the farm's year.
- The crops listed for a field are in consecutive years, so a whole year of fallow or of a cover crop is listed as a crop. They may break the rules, which only apply from next year on.
- Fields whose pasts are too short are named in the file's order, before the search begins. A family counts for that even if none of its crops is wanted.
- A `need` line has one name. Its numbers are plain digits, and there may be spaces round the dash. A number over 9,223,372,036,854,775,807 is bad input.
- A booking's year is spelled exactly as in the heading, so `1`, `+01` and `+ 1` are bad input. So is the same booking twice.
- Only `schedule` takes `--ahead`.
- `-o` refuses to overwrite the farm file.

### The loops
- A rotation is written from the start that comes first, by the order of the crops in the file.
- Each wanted crop that has no loop yet gets the rotation with the most such crops. Ties go to fewer years of unwanted crops that aren't on a loop yet, then to running along loops already chosen, then to fewer years. A loop that later ones make needless is dropped.
- The search for a better rotation has a fixed effort. The same file always gives the same plan.
- The loops for the wanted crops don't depend on the fields. A field that none of them suits gets an extra loop, if any rotation suits it. If none does, it's named, and gets no marker and no next crop, even if its crop may be followed by one that's on a loop.
- Loops only share years that they have in the same order round the wheel. Loops that can share none are drawn apart, so a crop can be drawn more than once.
- If a crop is drawn more than once, a field's marker goes on the year that best matches its past, among those that are safe for it. `plan` says which year a junction or a field is at by naming its loops. For a loop that has the crop twice it gives the year too, as in "after Clover (on A, year 3 of B)". Years count from 1, in the order in which the loop is listed.

### The picture
- Each loop's line has its own look, which the panel shows beside its letter. The first eight are solid, and the colors then repeat with dashes and dots.
- A calendar's ticks are always before March, June, September and December, and a point means that the crop stands over the turn of the farm's year.

### The schedule
- A row ends on a loop if its last crop is one of that loop's years, and the field could carry on round from that year. Being able to step onto a loop the year after isn't enough.
- A row's first step, from the crop that the field has now, can be a detour too. A loop's step from its last year to its first isn't one.
- A need may ask for more fields than there are, or name a family that has no crops. It's then missed every year.
- `schedule` doesn't repeat what `plan` says about crops and fields that are on no loop, and they don't change its exit code. Nor does being unsure that the table is the best.
- Without `--ahead`, the table runs to the latest booking even if that can't be kept.
- If a field's bookings clash, an earlier year has no priority.
- Bookings that the table doesn't show are named by field, and then in the file's order. That includes those of a field with no row.
