# Reviews

## 2027-01-09, at 51a5ff6
I found one bug, which is about time. I found no wrong count, list or cause.

### Bug: a limit on the rate can turn seconds into minutes
**Input.** A million random records, with these features, each drawn evenly:
- ten numbers from 0 to 1, `n0` to `n9`, with the default bands;
- ten categories with 5 values, `k0` to `k9`;
- three categories with 200 values, as a store, a product or a country might have.

A record is a hit 25% of the time if `n0 >= 0.5 and k0 = "3"`, and otherwise 3%. Every call has `min_size: 20`, and the defaults for whatever the table leaves out.

| Call | Limits | Time | With no limits |
|-|-|-|-|
| `breakdown`, `:either` | `lowest: 0.2` | **112 s** | 5.6 s |
| `search`, `:either` | `lowest: 0.2` | **114 s** | 1.3 s |
| `search`, `:either` | `lowest: 0.5, highest: 0.3` | **77 s** | 1.3 s |
| `search`, `:lower` | `highest: 0.0` | **108 s** | 2.5 s |
| `search`, `:higher` | `lowest: 0.5` | 21 s | 1.2 s |

The first three ran alone, and the last two beside other runs.

**The right answer** is the same lists, in seconds. The breakdown prints just the same table with the limit as without it: one cause at 24.9%, and `Nothing else stands out.` In the third call the lowest is above the highest, so no group can be listed whatever the records are. These are the kinds of limit that the ticket's own cases use.

**What it did.** The second and third calls each scored 20.7 million descriptions, against 226,000 with no limits. README.md's Speed section warns that limits cost time, but says "about as long as noise", and 10 s for its worst case. Noise with these features takes 4 s. One category with 200 values is enough to show it: `:either` with `lowest: 0.5` took 3 s with none, 23 s with one and 123 s with three.

### For the owner to decide
Each of these follows the rules as they're written, and could still mislead a user.

1. **A lowest rate can hide the very group that the ticket asks for.** This is the open question in NOTES.md, and it's no rare case. Take 8 weeks, each with 12,250 orders on app 4.9 (245 fail) and 250 on app 5.0, of which 7, 6, 6, 6, 6, 6, 75 and 75 fail. A breakdown with the lowest rate 25% lists no cause and prints `Nothing else stands out.`, and a search prints `No group stands out.` Yet `app = "5.0" and week >= 7` has 500 orders, at 30%. It's kept off by `app = "5.0"`, at 9.3%, which scores a little better and isn't listed either. I also drew the ticket's story at random 200 times, with 100,000 orders over 8 weeks and 2% failing elsewhere. With that limit, the breakdown found no cause 77 times when 2% of the orders were on app 5.0, and 7 times when 5% were. *Should a shorter description count only if it's within the limits?* That would need a change to SPEC.md.
2. **A breakdown misses a small group that always fails.** Of a million records, 5% are hits, and so are all 500 that have the flag `gift`. A search lists `gift` first. A breakdown prints `Nothing else stands out.`, with the lowest rate 90% too, since the strength is only 4.3. Strength takes no account of how small a group is, so here a cause needs about 550 excess hits, however far it is from chance. *Should it, or should the last line say that something was too weak?*
3. **With a lowest rate, the default bands can leave no sign of a cause.** The amounts are 0 to 999, with 1,000 records each, and the hits are those from 990 up. With no limits, a search lists `amount >= 875`, at 8%. With the lowest rate 25% it prints `No group stands out.` README.md does advise `:at` for such values.

### What I tried
All of it ran from a separate program that added the package with `stet add`.
- 2,500 random studies of up to 800 records, against a brute force in Python with exact fractions. I compared the cuts, and every cell of the printed search and breakdown. They had missing values, repeated features, infinities, -0, tiny and huge numbers, no hits, every direction, limits and known descriptions. All agreed but for the last digit of 50 cells. The five that I looked at were exact halves, such as an excess of 3.65 that prints as 3.6.
- Odd names, `:at` with repeats and infinity, the largest `top`, `max_causes` and `min_strength`, and limits just outside 0 to 1. Two small things: a flag named `everything else` prints without quotes, like a breakdown's last row, and so does a name such as `a and b` whose spaces are no-break ones.
- About 50 timings on a million records, changing the direction, the limits, the rate and the number of a category's values. With no limits and three conditions, the slowest was 13 s, for noise with six categories of 300 values.
