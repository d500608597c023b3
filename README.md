# subgroups
Finds the kinds of records whose outcome differs most from the rest. You give it records, a yes-or-no outcome such as "failed", features to test and a minimum group size. It returns the best short descriptions, such as `amount >= 150 and weekend`, with their counts and overlaps, or breaks the records down into separate causes.

Add it to a program with `stet add PATH_TO_THIS_FOLDER local/subgroups`.

```stet
import local/subgroups { Study }

data Order { amount: Int, is_weekend: Bool, region: Text, has_failed: Bool }

fn main() {
  orders = List.filled_by(700, n => {
    (amount, is_weekend) = (n % 4 * 50, n % 7 >= 5)
    has_failed = (amount >= 100 and is_weekend) or n % 25 == 0
    Order { amount, is_weekend, region: ["north", "south", "west"][n % 3], has_failed }
  })

  var study = Study.new(orders, order => order.has_failed)
  study.add_number("amount", order => F64(order.amount))
  study.add_flag("weekend", order => order.is_weekend)
  study.add_category("region", order => order.region)
  Console.print("{study.search(min_size: 20, top: 3)}")
}
```
```text
700 records, 124 hits (17.7%)
#  description                size  hits    rate  excess  overlap
1  amount >= 100 and weekend   100   100  100.0%    82.3  -
2  amount >= 50 and weekend    150   102   68.0%    75.4  100 in #1
3  weekend                     200   104   52.0%    68.6  150 in #2
```
A *hit* is a record that has the outcome. A group's score is its *excess*: its size times the amount by which its rate is above the overall rate, which is how many more hits it has than you'd expect. Among equal scores, the shorter description comes first, and then the group with fewer records. The last column names the better group that holds the most of this one's records. Rates get more decimal places where one of them is very near 0% or 100%, as in `0.024%`. demo/main.stet is a longer example.

## Separate causes
Those three groups are variants of one cause. A *breakdown* counts each record once, so it goes on to other causes if there are any. For the same study, `study.breakdown(min_size: 20)` prints:
```text
700 records, 124 hits (17.7%)
#  description                fits  size  hits    rate  extra  strength
1  amount >= 100 and weekend   100   100   100  100.0%   96.0      16.3
-  everything else               -   600    24    4.0%      -         -
Nothing else stands out.
```
A row takes the records that fit its description and that no earlier row took. Descriptions that you pass as `known` come first, whatever they take, and may be the `conditions` of another study's rows or groups. Then each cause is the group that a search would list first if there were only the records that are left, with the whole study's conditions and cuts. It stops when no group qualifies, when the next is under `min_strength`, or when it has found `max_causes`. The last line is `More causes are left.` if allowing one more would have listed one.

- *Fits* is how many of all the records fit the description. The size, hits and rate are of those that the row took.
- *Extra* is how many more hits the row took than it would have at the last row's rate.
- *Strength* is a found cause's excess, without its sign, divided by half the square root of (hits × misses ÷ records), all among the records that were left. The divisor is how far a random half of them would usually stray. **Strength is a rough guard against chance, and no proof of a cause.**

Strength also misses small groups. However high its rate, a cause needs `min_strength` times that divisor in excess hits, which is about 545 in a million records with 5% hits. So if all of 500 gift orders among them fail, a search lists `gift` first, but its excess is only 475, and a breakdown says `Nothing else stands out.` To find such a group, lower the least strength, and set a [lowest rate](#limits-on-the-rate) to keep out the large groups that chance would then let in. `study.breakdown(min_size: 20, min_strength: 4, limits: RateLimits(lowest: 0.9))` prints:
```text
1,000,000 records, 50,000 hits (5.0%)
#  description      fits    size   hits    rate  extra  strength
1  gift              500     500    500  100.0%  475.2       4.4
-  everything else     -  999500  49500    5.0%      -         -
Nothing else stands out.
```

## Limits on the rate
A search and a breakdown can take a lowest rate, a highest rate or both. Import `RateLimits` beside `Study`, and give each limit as a share from 0 to 1, so 60% is `0.6` and 0.03% is `0.0003`. For the same study, `study.search(min_size: 20, top: 3, limits: RateLimits(lowest: 0.6))` prints:
```text
700 records, 124 hits (17.7%)
#  description                size  hits    rate  excess  overlap
1  amount >= 100 and weekend   100   100  100.0%    82.3  -
2  amount >= 50 and weekend    150   102   68.0%    75.4  100 in #1
```
A group outside the limits isn't listed, and the next best move up if there are any. Exactly a limit is within it, going by the group's `rate()` and not by how that prints. The limits mean the same in every direction, and if the lowest is above the highest, no group is within them.

Limits only leave groups out. A longer description still has to score better than each shorter one made from its conditions, even one that's outside the limits. That's why `amount >= 150 and weekend` doesn't take the third place: it's at 100%, but scores less than `weekend`.

In a breakdown, a cause's rate is that of the records that it would take. A group outside the limits takes nothing, and doesn't count for `More causes are left.` Your known descriptions and the last row are listed whatever their rate.

## Calls
| Call | What it does |
|-|-|
| `Study.new(records, is_hit)` | Starts a study of records of any type. |
| `add_number(name, number_of, cuts: :bands(8))` | Offers `name >= cut` and `name < cut`, and two of those make a range. `:bands(n)` cuts the records into n bands, or one for each value if there are fewer, and `:at([50.0, 150.0])` uses your own cuts. |
| `add_category(name, category_of)` | Offers `name = "value"` for each value. Even ids will do. |
| `add_flag(name, flag_of)` | Offers `name` and `not name`. |
| `search(min_size, top: 10, max_conditions: 3, direction: :higher, limits: RateLimits())` | Returns a `Report`. `:lower` looks for rates below the rest's, and `:either` for both. |
| `breakdown(min_size, max_causes: 10, max_conditions: 3, direction: :higher, min_strength: 5, known: [], limits: RateLimits())` | Returns a `Breakdown`. `known` is a list of descriptions, each a list of conditions. They don't count toward `max_causes`. |
| `RateLimits(lowest: 0.0, highest: 1.0)` | Makes limits on the rate. It fails with `NotARate` if either isn't from 0 to 1, or is NaN. |
| `matching(conditions)` | Returns the positions of the records that fit a description, which may come from a study of other records. |
| `conditions()` | Lists the conditions that a search combines. |

A feature's function may return none. That record then meets only `name is missing`, which is offered too. Adding a feature fails with a `Problem` if its name is taken, or if a value or a cut is NaN. `matching` fails if a condition's feature is unknown or of another kind. So does `breakdown` for a known description, and also if one has no conditions.

A search only tries the cuts that it's offered. Bands are of about equal size, so `:bands(8)` doesn't usually set the top 1% apart. If such values may matter, use `:at`. Equal values stay together, so where a number is nearly always 0, the other records share the bands that are left.

A `Report` has the `size` and `hits` of all the records, how many descriptions were `scored`, and the `groups`, best first. A `Group` has its `conditions`, `description()`, `size`, `hits`, `rate()` and `excess`, and `shared[i]` is how many records it shares with `groups[i]`. There may be fewer than `top` groups, since each has to be within any limits, to differ from the rest, and to score better than every shorter description made from its conditions.

A `Breakdown` has the `size` and `hits` of all the records, `has_more` for its last line, and the `rows`, which end with everything else. A `Row` has its `conditions`, `description()`, `fits`, `size`, `hits`, `rate()`, `positions`, `extra` and `strength`. What a row lacks is none: the rate if it took nothing, the strength if it wasn't found, and the extra if the last row took nothing. The last row has no conditions, fits, extra or strength.

A score isn't a test of significance. Among many descriptions, some will stand out by chance, so try a finding on fresh records with `matching`.

## Speed
These times are for one core of a shared machine, where they varied by a factor of two from run to run. The *20 features* are ten numbers, and ten categories of 5 values.

A million records with 20 features took about 2 s and 280 MB where there was a clear cause, and 6 s on pure noise, where little can be pruned. A cause with a single condition takes as long as noise does, since noise fills the other places in the list. Four million records then took 45 s. Ten million with a clear cause took 32 s and 2.7 GB.

A breakdown makes one search for each cause, and one more to tell whether any are left. That last one is often on pure noise, and so the slowest. It also copies the features of the records that are left. With three causes, a million records with 20 features took 8 s and 340 MB, and ten million took 140 s and 3.5 GB.

Categories with many values add little, since a value that at most one record in 32 has is searched among just its own records. With three more categories of 300 values, the four million records still took 45 s. Beside only four other features, those categories took a search from 1 s to 1.7 s. A million records with only two kinds of id, each with 10,000 values, took 0.1 s.

Limits that leave out the best groups make a search slower, since it has weaker leaders to prune by, or none. It then usually takes one to two times as long as pure noise. A million records with 20 features and three categories of 200 values took 7 to 9 s with such limits, and 8 s on noise. The gap is wider where even noise is quick: with only 20 categories of 200 values, a limit that nothing reached took 4 s, where noise takes about 1 s.

**These searches are still slow.** The times are for a million records.
- **Many features.** With three conditions, three times the features can take 27 times as long or more. On noise, 100 flags that are each set on 2% took 5 s, and 300 took 190 s.
- **Categories of about 10 to 30 values,** since each value costs as much as any other condition. Adding three of 30 values to the 20 features took noise to 15 s, and 26 s with a limit that nothing reached.
- **Fine bands.** With three conditions, ten times the cuts can take a thousand times as long. One number took 1.5 s with `:bands(100)`, and over 200 s with `:bands(1000)`.
- **More conditions.** Time grows exponentially with `max_conditions`, and most of all on noise or with limits that few groups reach.
- **Long lists.** The overlaps grow with the square of `top`, and `top: 1000` took 21 s.

## What's proved
A description *qualifies* if all of these hold:
- It combines from 1 to `max_conditions` of the study's `conditions()`.
- It has at least `min_size` records, and a rate within your limits.
- It scores above 0, and better than every shorter description made from its conditions, even one that's outside your limits.

The proofs promise the best of those that qualify. So `No group stands out.` and `Nothing else stands out.` don't prove that no group has a rate within your limits. One may lose to a shorter description that isn't listed either, or need a cut that wasn't offered, or be too weak for a breakdown.

- **The list is the best one.** A search returns the `top` best descriptions that qualify, or all of them if there are fewer, best first and none twice. So skipping a branch never costs a group. Among equal scores and lengths, the group with fewer records comes first. best.stet says this in full.
- **Counts.** Each group's size, hits and overlaps, and the report's totals, equal what filtering the study by the descriptions gives. `matching` returns just the records that fit, in order, and fails only for a feature that's unknown or of another kind.
- **The study has your values.** It holds exactly what your functions return for each record, and adding a feature leaves the others alone. Adding one fails only for a name that's taken or a NaN, and then changes nothing.
- **A listed group's rate differs** from that of the records outside it, in the direction that you asked for. The difference may be tiny, or due to chance.
- **Your limits hold.** The `rate()` of every listed group and every found cause is within them. The limits 0 and 1 leave no group out. `RateLimits` keeps the numbers that you give it, and fails just when one isn't from 0 to 1.
- **The conditions.** `conditions()` has both sides of each cut and flag, each category, and `is missing` for each feature that some record lacks, once each and in order. `:at` gives exactly your cuts.
- **All the bands.** `:bands(n)` gives n bands, or one for each distinct value if there are fewer, and no band is empty. A program that passes an n under 2 panics.
- **A breakdown counts each record once.** Every record is in exactly one row, the first whose description it fits. Each row's fits, size, hits and ascending positions are right, and the sizes and hits add up to the totals. Your known descriptions come first, in your order, and the call fails just when one is empty or has a feature that's unknown or of another kind.
- **Each found cause is the best one** that qualifies, counting only the records that were left, in a tie too. It takes at least `min_size` of them, and its exact strength is at least `min_strength`. best_cause.stet says this in full.
- **A breakdown doesn't stop early.** It finds `max_causes` causes, or fewer only if nothing that's left both qualifies and is strong enough. `has_more` says whether something does.

A search also checks each group's size and shorter descriptions as it runs, and would panic if one broke the rules. It's proved that those checks never fail.

**Where the proofs stop.** They say what a call returns. They don't limit its time or memory, or rule out every panic. They assume that the functions you pass only work out a value, and don't read a clock or a file, say. They've been run for the record types in this package. To have them run for your own type, write a claim about one of your calls.

**Only tested:**
- Where `:bands(n)` puts its cuts, and so how even the bands are. The list is proved to be the best for the cuts that were chosen.
- That the order of the records doesn't change the answer, apart from their positions.
- That a rate which is exactly a decimal limit, such as 7 in 100 and `0.07`, comes out as the same float. The proofs compare the floats.
- `excess`, `rate()`, the numbers in a row's `extra` and `strength`, the printed text, the default arguments, and which `Problem` a call fails with.
- That a printed rate reads as 0% only if there are no hits, and as 100% only if there are no misses. How many places one rate needs is proved, but taking the most for a table and printing them are only tested.
- That branches really are skipped. test/large.stet searches a million records, test/breakdown.stet times a breakdown of 250,000, test/ids.stet times a search by ids, test/bands.stet times the choice of many bands, and test/speed.sh times searches with drawn categories and limits. The programs in slow/ do that on millions of records, and are run by hand.

tests/model.tests, tests/breakdown_model.tests, tests/categories.tests and tests/cuts.tests compare the package with plain versions that share no code with it, and tests/printing.tests reads each printed description back.
