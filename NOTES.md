# Notes

## What must always hold
1. Every count that I'm shown, overlaps included, is what I get by filtering my records by that description. In a breakdown that's a row's `fits`. There each record is in exactly one row, the first whose description it fits, so the rows' sizes and hits add up to the heading's.
2. No group is smaller than my minimum.
3. A longer description is listed only if it scores better than each shorter one made from its conditions, even one that's outside my limits.
4. Skipping branches never costs me a group: I get the list that trying every description would give, best first.
5. Among equal scores, in every direction, the shorter description comes first, then the one with fewer records, and then the one whose conditions come first in `conditions()`.
6. A listed group really does differ from the rest, in the direction that I asked about.
7. Every listed group has a rate within my limits, and exactly a limit is within it. Limits only leave groups out, and the next best move up. With no limits, no group is left out for its rate.
8. Each cause that a breakdown finds is the best group for the records that were left. Rules 2 to 7 go by those records, so a cause's size and rate are of the ones that it takes. They don't apply to my known descriptions or to the last row.
9. A found cause has at least the least strength. Exactly that much is enough, and rounding never decides.
10. The order of my records doesn't change the answer, apart from their positions.
11. A number gets as many bands as I asked for, or one for each distinct value if it has fewer, and no band is empty.
12. A printed rate reads as 0% only if there are no hits, and as 100% only if there are no misses.

## Other rules

### Features and conditions
- A number with no more distinct values than bands is cut at every value but the lowest. Otherwise each edge starts at an equal share of the records, rounded down, and goes to the nearest place where the value changes, or the lower of two. Records whose value is missing play no part.
- If edges meet and leave too few bands, one band at a time is split until there are enough. It's the one with the most records, or the lowest of equals, among those that hold two or more distinct values. It's split where the value changes and its parts are closest in size, or at the lower of two such places.
- A chosen cut is the lowest value of its band, less any decimal places that make no difference to the records.
- Infinities are ordinary numbers, and -0 is 0.
- Names of features and categories are compared exactly. An empty name is a category, and isn't missing.
- `conditions()` has the features in the order they were added, `>=` before `<` with cuts ascending, categories by their bytes, a flag before its `not`, and `is missing` last. A found description's own conditions are in that order too.

### Searches and breakdowns
- Two descriptions that happen to cover the same records can both be listed. Their overlap shows it.
- A limit is compared with the float that `rate()` returns, with no tolerance. So 7 hits in 100 are exactly `0.07`, and 1 in 3 is exactly `1.0 / 3.0`, but 3 in 10 are under `0.1 + 0.2`.
- A known description is kept and printed as it was given, with its conditions in my order. It may have cuts and categories that the study doesn't offer. As in `matching`, no record meets a cut that's NaN.
- Known descriptions are checked even if no records are left for them, or the study has none.
- If several known descriptions are refused, the failure is about the first. If both limits are, it's about the lowest.
- A row that took nothing has the extra 0, unless the last row took nothing too.

### Printing
- All the rates of a report or a breakdown, the heading's too, have the most decimal places that any of them needs. That goes by a rate's exact distance from 0% or 100%, whichever is nearer: one place for 1% or more, two down to exactly 0.1%, three down to exactly 0.01%, and so on. Exactly 0% or 100% needs one.
- An excess or an extra that's just below 0 prints as `-0.0`.
- A category is printed as a JSON string, with control characters and direction marks escaped. So is a feature's name if it could be misread without quotes, as in `not "signed and insured"`. That includes the name `everything else`, and one with any white space other than the ordinary space. Those two kinds are also quoted in every `Problem`. Inside the quotes, a no-break space is printed as it is.
- A study with no records prints just `There are no records.`, whatever is known. Otherwise a breakdown's table is always there, known and found rows are numbered together, and what a row lacks is `-`.
