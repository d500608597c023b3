# subgroups
This Stet package finds the kinds of records whose outcome differs most from the rest. Say that more of your orders are failing, and you want to know which ones. You give it the orders, a yes-or-no outcome such as "failed", some features to test and a minimum group size. It answers with short descriptions, such as `amount >= 100 and weekend`, and their counts.

You can ask in two ways. A *search* lists the best groups, which may overlap. A *breakdown* shares the records out among separate causes, and counts each record once.

## Run a search
Add the package to your program with `stet add PATH_TO_THIS_FOLDER local/subgroups`. Then make a `Study` of your records, add its features, and search it.

```stet
import local/subgroups { Study }

data Order { amount: Int, is_weekend: Bool, region: Text, has_failed: Bool }

fn main() {
  orders = List.filled_by(700, n => {
    (amount, is_weekend) = (n % 4 * 50, n % 7 >= 5)
    has_failed = (amount >= 100 and is_weekend) or n % 25 == 0
    Order { amount, is_weekend, region: ["north", "south", "west"][n % 3], has_failed }
  })

  var study = Study.new(orders, order => order.has_failed)
  study.add_number("amount", order => F64(order.amount))
  study.add_flag("weekend", order => order.is_weekend)
  study.add_category("region", order => order.region)
  Console.print("{study.search(min_size: 20, top: 3)}")
}
```
That program prints:
```text
700 records, 124 hits (17.7%)
#  description                size  hits    rate  excess  overlap
1  amount >= 100 and weekend   100   100  100.0%    82.3  -
2  amount >= 50 and weekend    150   102   68.0%    75.4  100 in #1
3  weekend                     200   104   52.0%    68.6  150 in #2
```
- A *hit* is a record that has the outcome, and a group's *rate* is the share of its records that are hits. Rates get more decimal places where one of them is very near 0% or 100%, as in `0.024%`.
- A group's score is its *excess*, which is how many more hits it has than it would at the overall rate. Among equal scores, the shorter description comes first, and then the group with fewer records.
- The *overlap* names the better group that holds the most of this one's records.

A longer description is listed only if it scores better than each shorter one made from its conditions. demo/main.stet is a longer example.

## Run a breakdown
Those three groups are variants of one cause. A breakdown sets a cause's records aside, and goes on to other causes if there are any. Put this in place of the last line of `main`:
```stet
Console.print("{study.breakdown(min_size: 20)}")
```
```text
700 records, 124 hits (17.7%)
#  description                fits  size  hits    rate  extra  strength
1  amount >= 100 and weekend   100   100   100  100.0%   96.0      16.3
-  everything else               -   600    24    4.0%      -         -
Nothing else stands out.
```
A row takes the records that fit its description and that no earlier row took. Each cause is the group that a search would list first if there were only the records that are left, with the whole study's conditions and cuts. The breakdown stops when no group qualifies, when the next is under `min_strength`, or when it has found `max_causes`. Its last line is `More causes are left.` if allowing one more would have listed one.

- *Fits* is how many of all the records fit the description. The size, hits and rate are of those that the row took.
- *Extra* is how many more hits the row took than it would have at the last row's rate.
- *Strength* is a found cause's excess, without its sign, divided by half the square root of (hits × misses ÷ records), all among the records that were left. The divisor is how far a random half of them would usually stray.

If you already know some causes, pass their descriptions as `known`. They come first, whatever they take. They may be the `conditions` of another study's groups or rows, but leave out a breakdown's last row, which has none and is refused.

## Limits on the rate
A search and a breakdown can take a lowest rate, a highest rate or both. Give each limit as a share from 0 to 1, so 60% is `0.6` and 0.03% is `0.0003`. Change the first program's import to `import local/subgroups { RateLimits, Study }`, and the last line of `main` to this:
```stet
Console.print("{study.search(min_size: 20, top: 3, limits: RateLimits(lowest: 0.6))}")
```
```text
700 records, 124 hits (17.7%)
#  description                size  hits    rate  excess  overlap
1  amount >= 100 and weekend   100   100  100.0%    82.3  -
2  amount >= 50 and weekend    150   102   68.0%    75.4  100 in #1
```
A group outside the limits isn't listed, and the next best move up if there are any. Exactly a limit is within it, going by the group's `rate()` and not by how that prints. The limits mean the same in every direction, and if the lowest is above the highest, no group is within them.

Limits only leave groups out. A longer description still has to score better than each shorter one made from its conditions, even one that's outside the limits. That's why `amount >= 150 and weekend` doesn't take the third place: it's at 100%, but scores less than `weekend`. So a group can be within your limits and still not be listed.

In a breakdown, a cause's rate is that of the records that it would take. A group outside the limits takes nothing, and doesn't count for `More causes are left.` Your known descriptions and the last row are listed whatever their rate.

## How an answer can mislead you
**A score isn't a test of significance.** Among many descriptions, some will stand out by chance, so try a finding on fresh records with `matching`.

**A rare flag that has nothing to do with a cause can join its description.** Say that 1,000 gift orders often fail, and that just one of them is a staff order, which didn't. Leaving that one out scores a little better, so the cause is printed as `gift and not staff`. Strength doesn't guard against this, since it's of the whole description. A search then shows the shorter description too, and here it lists `gift` with an excess of 333.0, against 333.1.

**Strength is a rough guard against chance, and no proof of a cause.** With 50 or 100 numbers as features, pure noise can pass the default least strength of 5. In 20 trials on 1,000 random records, a breakdown found a cause once with 50 numbers, and 13 times with 100. So raise `min_strength` when you add features or raise `max_conditions`.

**Strength also misses small groups.** However high its rate, a cause needs `min_strength` times the strength's divisor in excess hits, which is about 545 in a million records with 5% hits. So if all of 500 gift orders among them fail, a search lists `gift` first, but its excess is only 475, and a breakdown says `Nothing else stands out.` To find such a group, lower the least strength, and set a lowest rate to keep out the large groups that chance would then let in:
```stet
import local/subgroups { RateLimits, Study }

fn main() {
  orders = List.filled_by(1_000_000, order => order)
  var study = Study.new(orders, order => order < 50_000)
  study.add_flag("gift", order => order < 500)
  breakdown = study.breakdown(min_size: 20, min_strength: 4, limits: RateLimits(lowest: 0.9))
  Console.print("{breakdown}")
}
```
```text
1,000,000 records, 50,000 hits (5.0%)
#  description      fits    size   hits    rate  extra  strength
1  gift              500     500    500  100.0%  475.2       4.4
-  everything else     -  999500  49500    5.0%      -         -
Nothing else stands out.
```

**A search only tries the cuts that it's offered.** Bands are of about equal size, so `:bands(8)` doesn't usually set the top 1% apart. If such values may matter, use `:at`. Equal values stay together, so where a number is nearly always 0, the other records share the bands that are left.

## Calls
| Call | What it does |
|-|-|
| `Study.new(records, is_hit)` | It starts a study of records of any type. |
| `add_number(name, number_of, cuts: :bands(8))` | It offers `name >= cut` and `name < cut`, and two of those make a range. `:bands(n)` cuts the records into n bands, or one for each value if there are fewer, and `:at([50.0, 150.0])` uses your own cuts. |
| `add_category(name, category_of)` | It offers `name = "value"` for each value. The values may be ids. |
| `add_flag(name, flag_of)` | It offers `name` and `not name`. |
| `search(min_size, top: 10, max_conditions: 3, direction: :higher, limits: RateLimits())` | It returns a `Report`. `:lower` looks for rates below the rest's, and `:either` for both. |
| `breakdown(min_size, max_causes: 10, max_conditions: 3, direction: :higher, min_strength: 5, known: [], limits: RateLimits())` | It returns a `Breakdown`. `known` is a list of descriptions, each a list of conditions. They don't count toward `max_causes`. |
| `RateLimits(lowest: 0.0, highest: 1.0)` | It makes limits on the rate. It fails with `NotARate` if either isn't from 0 to 1, or is NaN. |
| `matching(conditions)` | It returns the positions of the records that fit a description, which may come from a study of other records. |
| `conditions()` | It lists the conditions that a search combines. |

A feature's function may return none. That record then meets only `name is missing`, which is offered too. Adding a feature fails with a `Problem` if its name is taken, or if a value or a cut is NaN. `matching` fails if a condition's feature is unknown or of another kind. So does `breakdown` for a known description, and also if one has no conditions.

A `Report` has the `size` and `hits` of all the records, how many descriptions were `scored`, and the `groups`, best first. A `Group` has its `conditions`, `description()`, `size`, `hits`, `rate()` and `excess`, and `shared[i]` is how many records it shares with `groups[i]`. There may be fewer than `top` groups, since each has to be within any limits, to differ from the rest, and to score better than every shorter description made from its conditions.

A `Breakdown` has the `size` and `hits` of all the records, `has_more` for its last line, and the `rows`, which end with everything else. A `Row` has its `conditions`, `description()`, `fits`, `size`, `hits`, `rate()`, `positions`, `extra` and `strength`. What a row lacks is none: the rate if it took nothing, the strength if it wasn't found, and the extra if the last row took nothing. The last row has no conditions, fits, extra or strength.

## Speed
A search uses one core. For a million records with ten numbers and ten categories of 5 values, plan on 2 to 6 seconds and 300 MB. Ten million take about 3 GB, and from half a minute to a few minutes. A search is quickest where there's a clear cause of several conditions, and slowest on pure noise, where little can be skipped.

- A breakdown makes one search for each cause, and one more to tell whether any are left. It needs about a third more memory.
- Categories with many values, such as ids, add little, as long as each value has at most one record in 32.
- Limits that leave out the best groups make a search slower. It then usually takes up to twice as long as on noise, but can take four times as long where noise is quick.

**These searches are still slow,** and can take from tens of seconds to many minutes on a million records:
- **There are hundreds of features.** With three conditions, three times the features can take 27 times as long or more.
- **Several categories have about 10 to 30 values.** Each such value costs as much as any other condition.
- **The bands are fine.** With three conditions, ten times the cuts can take a thousand times as long.
- **You allow more conditions.** Time grows exponentially with `max_conditions`, and most of all on noise or with limits that few groups reach.
- **The list is long.** The overlaps grow with the square of `top`.

## What's proved
A description *qualifies* if all of these hold:
- It combines from 1 to `max_conditions` of the study's `conditions()`.
- It has at least `min_size` records, and a rate within your limits.
- It scores above 0, and better than every shorter description made from its conditions, even one that's outside your limits.

The proofs promise the best of those that qualify. So `No group stands out.` and `Nothing else stands out.` don't prove that no group has a rate within your limits. One may lose to a shorter description that isn't listed either, or need a cut that wasn't offered, or be too weak for a breakdown.

- **The list is the best one.** A search returns the `top` best descriptions that qualify, or all of them if there are fewer, best first and none twice. So skipping a branch never costs a group. Among equal scores and lengths, the group with fewer records comes first. best.stet says this in full.
- **The counts are true.** Each group's size, hits and overlaps, and the report's totals, equal what filtering the study by the descriptions gives. `matching` returns just the records that fit, in order, and fails only for a feature that's unknown or of another kind.
- **The study has your values.** It holds exactly what your functions return for each record, and adding a feature leaves the others alone. Adding one fails only for a name that's taken or a NaN, and then changes nothing.
- **A listed group's rate differs** from that of the records outside it, in the direction that you asked for. The difference may be tiny, or due to chance.
- **Your limits hold.** The `rate()` of every listed group and every found cause is within them. The limits 0 and 1 leave no group out. `RateLimits` keeps the numbers that you give it, and fails just when one isn't from 0 to 1.
- **No condition is left out.** `conditions()` has both sides of each cut and flag, each category, and `is missing` for each feature that some record lacks, once each and in order. `:at` gives exactly your cuts.
- **You get all your bands.** `:bands(n)` gives n bands, or one for each distinct value if there are fewer, and no band is empty. A program that passes an n under 2 panics.
- **A breakdown counts each record once.** Every record is in exactly one row, the first whose description it fits. Each row's fits, size, hits and ascending positions are right, and the sizes and hits add up to the totals. Your known descriptions come first, in your order, and the call fails just when one is empty or has a feature that's unknown or of another kind.
- **Each found cause is the best one** that qualifies, counting only the records that were left, in a tie too. It takes at least `min_size` of them, and its exact strength is at least `min_strength`. best_cause.stet says this in full.
- **A breakdown doesn't stop early.** It finds `max_causes` causes, or fewer only if nothing that's left both qualifies and is strong enough. `has_more` says whether something does.

A search also checks each group's size and shorter descriptions as it runs, and would panic if one broke the rules. It's proved that those checks never fail.

**The proofs have limits.** They say what a call returns. They don't limit its time or memory, or rule out every panic. They assume that the functions you pass only work out a value, and don't read a clock or a file, say. They've been run for the record types in this package. To have them run for your own type, write a claim about one of your calls.

## What's only tested
- Where `:bands(n)` puts its cuts is only tested, and so is how even the bands are. The list is proved to be the best for the cuts that were chosen.
- Tests check that the order of the records doesn't change the answer, apart from their positions.
- Tests check that a rate which is exactly a decimal limit, such as 7 in 100 and `0.07`, comes out as the same float. The proofs compare the floats.
- The numbers in `excess`, `rate()`, `extra` and `strength` are only tested. So are the printed text, the default arguments, and which `Problem` a call fails with.
- Tests check that a printed rate reads as 0% only if there are no hits, and as 100% only if there are no misses. How many places one rate needs is proved, but taking the most for a table and printing them are only tested.
- Timings check that branches really are skipped.

The tests also compare searches, breakdowns and cuts with plain models that share no code with the package, and read each printed description back.

## Working on the package
Start at subgroups.stet, which has every public call. The top of search.stet tells how a search works, and NOTES.md has the rules that must always hold. best.stet, best_cause.stet and the tests' models look like copies of the code that they check. Keep them apart from it, or one slip would change both.

The gate is `stet prove --thorough`, and then `stet test --thorough --scripts`.

| Folder | What it holds | How it's run |
|-|-|-|
| printing/ | It has the text of descriptions, reports and breakdowns. | It's part of the package. |
| proofs/ | It has the lemmas behind the claims. | `stet prove` checks them. |
| tests/ | It has the tests of the public calls, with their helpers/ and models/. A module's own tests are beside it. | `stet test` runs them. |
| test/ | It has scripts that time large studies, and check their answers. | `stet test --scripts` runs them too. |
| timing/ | It has draw.stet, which draws the records that the timings share, and the two programs that have to be built with optimizing. | The script of the same name in test/ builds and runs each program. |
| slow/ | It has the timings that take too long for the gate. | Run them by hand after you change the search, as the top of each says. |
