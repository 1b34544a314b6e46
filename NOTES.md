# Notes

## Open questions about the spec
- **What does "stay away for 3 years" count?** Here it's three whole years of other families in between, so the family is back in the fourth year at the soonest. That's the safer reading. A wait of 0 lets a family follow itself.
- **Do growing seasons limit what may follow what, or are they only drawn?** Here they limit it. If a crop would still be in the ground after the month in which the next is sown, that pair isn't used, and the command says so.
- **Can a field grow two crops in a year?** Here it grows one. A fallow year or a cover crop is listed as a crop.
- **Which year does a crop that stands over New Year belong to?** Here it's the calendar year that holds most of its months, or the year of sowing if they tie. Waits are counted in those years. That suits the northern hemisphere better than the southern.

## Rules that must always hold
1. No rotation brings a family back before its wait is over, however many times I go round it.
2. Whichever arrows a crew follows, and however often it switches loops, no family comes back too soon.
3. A crop only comes after one that I said it may follow.
4. The same rotation, started in another year or gone round twice, is never counted twice, and the list misses none.
5. Every crop that I want is on a loop, unless no rotation of that length can hold it, and then I'm told.
6. A field's marker is on the crop that it has now, and what it's told to grow next is safe after what it really grew.
