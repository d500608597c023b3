# Notes

## Open questions
- **Does "departs most" include groups that do better than the rest?** The spec's analyst is after failures, and it scores by "excess rate". So a search looks for higher rates, unless it's asked for lower ones or for either.
- **How do size and excess rate combine?** They're multiplied, which gives the number of hits beyond what the overall rate would predict. That favors a large group with a modest excess over a tiny one with an extreme rate.
- **Can an outcome be a number?** The spec speaks of rates, so an outcome is yes or no.
- **Should a number that's mostly one value get all its bands?** It doesn't. If 90% of refunds are 0, the only cut is `refund >= 1`, so a fault in the refunds over 800 is reported as that. Sharing the unused bands among the other records would find it, but would make the bands unequal.
- **Should a very low or very high rate be printed with more places?** It has one, so 242 hits in a million print as 0.0%, and all the rest as 100.0%. The counts beside it and `rate()` keep the difference.

## What must always hold
1. Every count that I'm shown, overlaps included, is what I get by filtering my records by that description.
2. No group is smaller than my minimum.
3. A longer description is listed only if it scores better than each shorter one made from its conditions.
4. Skipping branches never costs me a group: I get the list that trying every description would give, best first.
5. A listed group really does differ from the rest, in the direction that I asked about.
6. The order of my records doesn't change the answer.

## Other rules
- A number with no more distinct values than bands is cut at every value but the lowest. Otherwise each edge starts at an equal share of the records, rounded down, and goes to the nearest place where the value changes, or the lower of two, so many equal values can leave fewer bands.
- A chosen cut is the lowest value of its band, less any decimal places that make no difference to the records.
- Infinities are ordinary numbers, and -0 is 0.
- Names of features and categories are compared exactly. An empty name is a category, and isn't missing.
- Among equal scores, the shorter description comes first, and then the one whose conditions come first in `conditions()`: features in the order they were added, `>=` before `<` with cuts ascending, categories by their bytes, a flag before its `not`, and `is missing` last. A description's own conditions are in that order too.
- Two descriptions that happen to cover the same records can both be listed. Their overlap shows it.
- A category is printed as a JSON string, with control characters and direction marks escaped. So is a feature's name if it could be misread without quotes, as in `not "signed and insured"`.
