# Reviews

## 2027-01-09, at 51a5ff6
I found one bug, which is about time. I found no wrong count, list or cause.

### Bug: a limit on the rate can turn seconds into minutes
**Input.** A million random records, with these features, each drawn evenly:
- ten numbers from 0 to 1, `n0` to `n9`, with the default bands;
- ten categories with 5 values, `k0` to `k9`;
- three categories with 200 values, as a store, a product or a country might have.

A record is a hit 25% of the time if `n0 >= 0.5 and k0 = "3"`, and otherwise 3%. Every call has `min_size: 20`, and the defaults for whatever the table leaves out.

| Call | Limits | Time | With no limits |
|-|-|-|-|
| `breakdown`, `:either` | `lowest: 0.2` | **112 s** | 5.6 s |
| `search`, `:either` | `lowest: 0.2` | **114 s** | 1.3 s |
| `search`, `:either` | `lowest: 0.5, highest: 0.3` | **77 s** | 1.3 s |
| `search`, `:lower` | `highest: 0.0` | **108 s** | 2.5 s |
| `search`, `:higher` | `lowest: 0.5` | 21 s | 1.2 s |

The first three ran alone, and the last two beside other runs.

**The right answer** is the same lists, in seconds. The breakdown prints just the same table with the limit as without it: one cause at 24.9%, and `Nothing else stands out.` In the third call the lowest is above the highest, so no group can be listed whatever the records are. These are the kinds of limit that the ticket's own cases use.

**What it did.** The second and third calls each scored 20.7 million descriptions, against 226,000 with no limits. README.md's Speed section warns that limits cost time, but says "about as long as noise", and 10 s for its worst case. Noise with these features takes 4 s. One category with 200 values is enough to show it: `:either` with `lowest: 0.5` took 3 s with none, 23 s with one and 123 s with three.

### For the owner to decide
Each of these follows the rules as they're written, and could still mislead a user.

1. **A lowest rate can hide the very group that the ticket asks for.** This is the open question in NOTES.md, and it's no rare case. Take 8 weeks, each with 12,250 orders on app 4.9 (245 fail) and 250 on app 5.0, of which 7, 6, 6, 6, 6, 6, 75 and 75 fail. A breakdown with the lowest rate 25% lists no cause and prints `Nothing else stands out.`, and a search prints `No group stands out.` Yet `app = "5.0" and week >= 7` has 500 orders, at 30%. It's kept off by `app = "5.0"`, at 9.3%, which scores a little better and isn't listed either. I also drew the ticket's story at random 200 times, with 100,000 orders over 8 weeks and 2% failing elsewhere. With that limit, the breakdown found no cause 77 times when 2% of the orders were on app 5.0, and 7 times when 5% were. *Should a shorter description count only if it's within the limits?* That would need a change to SPEC.md.
2. **A breakdown misses a small group that always fails.** Of a million records, 5% are hits, and so are all 500 that have the flag `gift`. A search lists `gift` first. A breakdown prints `Nothing else stands out.`, with the lowest rate 90% too, since the strength is only 4.3. Strength takes no account of how small a group is, so here a cause needs about 550 excess hits, however far it is from chance. *Should it, or should the last line say that something was too weak?*
3. **With a lowest rate, the default bands can leave no sign of a cause.** The amounts are 0 to 999, with 1,000 records each, and the hits are those from 990 up. With no limits, a search lists `amount >= 875`, at 8%. With the lowest rate 25% it prints `No group stands out.` README.md does advise `:at` for such values.

### What I tried
All of it ran from a separate program that added the package with `stet add`.
- 2,500 random studies of up to 800 records, against a brute force in Python with exact fractions. I compared the cuts, and every cell of the printed search and breakdown. They had missing values, repeated features, infinities, -0, tiny and huge numbers, no hits, every direction, limits and known descriptions. All agreed but for the last digit of 50 cells. The five that I looked at were exact halves, such as an excess of 3.65 that prints as 3.6.
- Odd names, `:at` with repeats and infinity, the largest `top`, `max_causes` and `min_strength`, and limits just outside 0 to 1. Two small things: a flag named `everything else` prints without quotes, like a breakdown's last row, and so does a name such as `a and b` whose spaces are no-break ones.
- About 50 timings on a million records, changing the direction, the limits, the rate and the number of a category's values. With no limits and three conditions, the slowest was 13 s, for noise with six categories of 300 values.

## 2027-01-09, at 46e56a9
This second review of the same code looked where the first didn't. I found one more bug about time, and no wrong count, list or cause.

### Bug: with no limits, categories of a few hundred values can turn seconds into minutes
**Input.** Random records with 20 plain features, each drawn evenly: ten numbers from 0 to 1 with the default bands, and ten categories with 5 values, `k0` to `k9`. A record is a hit 25% of the time if `k0 = "3"`, and otherwise 3%. The further categories in the table are drawn evenly too, and have nothing to do with the outcome. The call is `search(min_size: 20)`, and each ran alone.

| Records | Further categories | Time | Without them |
|-|-|-|-|
| 1,000,000 | three, of 300 values | 2.8 s | 2.6 s |
| 2,000,000 | three, of 300 values | 7.0 s | 6.6 s |
| 4,000,000 | three, of 300 values | **229 s**, and 230 s again | 22 s |
| 4,000,000 | three, of 3,000 values | 16 s | 22 s |
| 1,000,000, with the rates 60% and 30% | six, of 270 values | **90 s** | 3.0 s |

The first four rows use `random.new(1)`. For each record, it draws `float()` and `below(5)` in turn ten times, and then `below(100)` for the outcome. `random.new(2)` draws six values a record for the further categories, of which the first three are used. The last row was drawn in Python, with whole numbers under 1,000. It depends on the draw, since another of that shape took 3.2 s.

**The right answer** is the same table in about the time that it takes without those categories. None of them is listed, and in each row the printed table is the same with them as without. README.md says of categories that "even ids will do", and gives 20 s for ten million records. None of its warnings applies, since there are no limits, and `top`, `max_conditions` and the bands are the defaults.

**What it did.** Twice the records took 33 times as long, so a trial on a sample gives no warning. Nor does `scored` show it: that's 1,021,704 with the categories, and 1,003,041 without. On the same four million records, `top: 1` took 1 s and a breakdown took 11 s.

### For the owner to decide
Each of these follows the rules as they're written.

1. **With `:either`, which way round a flag is written decides whether a breakdown finds a cause.** Ten stores each have 100 unverified orders (50 fail) and 900 verified ones (18 fail, but 270 in store 1). With the flag `unverified` and the category `store`, a breakdown lists `unverified` and then `store = "1"`, at 30% and with the strength 22.4. With the flag `verified` in its place, it lists only `verified`, with 9,000 of the 10,000 records, and prints `Nothing else stands out.` A flag with no missing values always ties with its `not` in this direction. The flag wins, and the store is lost inside its row. *Should the smaller group win that tie?*
2. **Rare flags that have nothing to do with a cause usually end up in its description.** Of 10,000 records, 1,000 are `gift` (400 hits), and the rest have 270 hits. `staff` is set on 11 misses, of which one is a gift. The cause is printed as `gift and not staff`, because of that one record. I also drew 20,000 records 50 times, with `gift` on 5% (40% hits, against 3%), and unrelated flags that are each set on 0.2%. With five such flags the cause had a needless condition 44 times, and with twenty it always did. Strength is no guard, since it's of the whole description. *Should a further condition have to gain more than chance would, or should README.md warn of this?*
3. **With many features, pure noise passes the default strength.** I drew 1,000 records with 10% hits and only unrelated numbers, 20 times for each setting. A breakdown listed a cause 0 times with 20 numbers, once with 50, and 13 times with 100. With 20 numbers and `max_conditions: 4` it did so 4 times. README.md calls strength a rough guard. *Should it say to raise `min_strength` as features or conditions are added?*
4. **README.md's Speed section doesn't warn of many features.** Take a million records with flags that are each set on 2%, of which the first is a clear cause (40% hits, against 3%). A default search took 2 s with 100 flags, and 63 s with 300. A breakdown with 300 took 81 s. I don't count it as a bug, since there are 27 times as many descriptions to try.

### What I tried
All of it ran from separate programs that added the package with `stet add`.
- About 220 timings with no limits, on 100,000 to four million records. They had skewed, nested and unique ids, up to 1,000 flags, near copies of one number, numbers that are mostly 0, a feature that gives the outcome away, one hit, one miss, all hits, and up to five conditions. Many with four or five conditions were stopped at 20 s, a cost that README.md warns of. On a million records, 1,000 known descriptions took 3 s, and `top: 1000` took 7 s.
- 60,000 records with 12 tied causes among 600 ids, shuffled ten times, and each time searched and broken down by four tasks at once. I added features after a search, and after a refused one. The printed answers were always the same. Passing a breakdown's first rows back as `known` gave every row the same records.
- 799,352 printed conditions on floats of every size, neighboring ones too. Read back, each gave the count that `matching` does.
- `min_size`, `top` and `max_conditions` of 0, and the largest `max_conditions`.
- A claim about a search of my own record type, as README.md suggests. It was proved.
- One small trap: a breakdown's last row has no conditions, so `matching` on them returns all the records, and passing all of last week's rows as `known` fails. Both follow from README.md.
