# subgroups
Finds the kinds of records whose outcome differs most from the rest. You give it records, a yes-or-no outcome such as "failed", features to test and a minimum group size. It returns the best short descriptions, such as `amount >= 150 and weekend`, with their counts and overlaps.

Add it to a program with `stet add PATH_TO_THIS_FOLDER local/subgroups`.

```stet
import local/subgroups { Study }

data Order { amount: Int, is_weekend: Bool, region: Text, has_failed: Bool }

fn main() {
  orders = List.filled_by(700, n => {
    (amount, is_weekend) = (n % 4 * 50, n % 7 >= 5)
    has_failed = (amount >= 100 and is_weekend) or n % 25 == 0
    Order { amount, is_weekend, region: ["north", "south", "west"][n % 3], has_failed }
  })

  var study = Study.new(orders, order => order.has_failed)
  study.add_number("amount", order => F64(order.amount))
  study.add_flag("weekend", order => order.is_weekend)
  study.add_category("region", order => order.region)
  Console.print("{study.search(min_size: 20, top: 3)}")
}
```
```text
700 records, 124 hits (17.7%)
#  description                size  hits    rate  excess  overlap
1  amount >= 100 and weekend   100   100  100.0%    82.3  -
2  amount >= 50 and weekend    150   102   68.0%    75.4  100 in #1
3  weekend                     200   104   52.0%    68.6  150 in #2
```
A *hit* is a record that has the outcome. A group's score is its *excess*: its size times the amount by which its rate is above the overall rate, which is how many more hits it has than you'd expect. The last column names the better group that holds the most of this one's records. demo/main.stet is a longer example.

## Calls
| Call | What it does |
|-|-|
| `Study.new(records, is_hit)` | Starts a study of records of any type. |
| `add_number(name, number_of, cuts: :bands(8))` | Offers `name >= cut` and `name < cut`, and two of those make a range. `:bands(n)` cuts the records into up to n bands of about equal size, and `:at([50.0, 150.0])` uses your own cuts. |
| `add_category(name, category_of)` | Offers `name = "value"` for each value. Even ids will do. |
| `add_flag(name, flag_of)` | Offers `name` and `not name`. |
| `search(min_size, top: 10, max_conditions: 3, direction: :higher)` | Returns a `Report`. `:lower` looks for rates below the rest's, and `:either` for both. |
| `matching(conditions)` | Returns the positions of the records that fit a description, which may come from a study of other records. |
| `conditions()` | Lists the conditions that a search combines. |

A feature's function may return none. That record then meets only `name is missing`, which is offered too. Adding a feature fails with a `Problem` if its name is taken, or if a value or a cut is NaN. `matching` fails if a condition's feature is unknown or of another kind.

A `Report` has the `size` and `hits` of all the records, how many descriptions were `scored`, and the `groups`, best first. A `Group` has its `conditions`, `description()`, `size`, `hits`, `rate()` and `excess`, and `shared[i]` is how many records it shares with `groups[i]`. There may be fewer than `top` groups, since each has to differ from the rest, and to score better than every shorter description made from its conditions.

A score isn't a test of significance. Among many descriptions, some will stand out by chance, so try a finding on fresh records with `matching`.

## Speed
On one core, a million records with 20 features took about 1 s and 330 MB where there was a clear cause, and 4 s on pure noise, where little can be pruned. Ten million took 20 s and 3 GB. Time grows exponentially with `max_conditions`, and the overlaps grow with the square of `top`.

## What's proved
- **Counts.** Each group's size, hits and overlaps, and the report's totals, equal what filtering the study's records by the descriptions gives. Copying your records' values into the study is only tested.
- **The bound.** No part of a group that meets the minimum size scores more than the bound that the search prunes by.
- **The score** is positive exactly when the group's rate differs from the other records', in the direction that was asked for.

**Checked on every call:** no group is smaller than the minimum, and each scores better than every shorter description made from its conditions, including the empty one. It's proved that a report that breaks either rule is never returned. The search would panic instead.

**Only tested:** that the search finds the best groups, in order, never fails those checks, and doesn't depend on the records' order. The tests compare it with trying every description. The choice of cuts, `excess`, `rate()`, `matching` and the printed text are only tested too, and test/large.stet searches a million records.
