# stretches
Finds, counts and cuts out consecutive stretches whose signed amounts reach an exact total, in one
quantity or several at once.

Add it to a Stet program with `stet add PATH_TO_THIS_FOLDER ledger/stretches`, and then:

```stet
import ledger/stretches

data Entry { cents: Int, crates: Int }

fn main() {
  entries: List<Entry> = [
    Entry { cents: 900, crates: 6 },
    Entry { cents: 450, crates: 3 },
    Entry { cents: -450, crates: -3 },
    Entry { cents: 200, crates: 2 },
    Entry { cents: -200, crates: 0 },
  ]

  // Map each item to its amounts, and give a target for each.
  found = stretches.find(entries, [0], entry => [entry.cents])
  Console.print("{found.count()} stretches cancel")  // 3 stretches cancel
  if found.longest() is some(best) { Console.print("{best.start}..{best.end}") }  // 1..5

  // With two quantities, both have to cancel.
  outcome = stretches.cancel(entries, entry => [entry.cents, entry.crates])
  Console.print("{outcome.remaining.map(entry => entry.cents)}")  // [900, 200, -200]
}
```

demo/main.stet is a longer program, which also finds the longest stretch with equal numbers of each
outcome.

## Limits on size
**In a long list, stretches match by chance.** Hundreds of unrelated entries can happen to add up to
zero, and `cancel` removes them as one stretch. In one ledger of 10,000 entries, it removed 651 of
the 976 that were really open, where a limit of 10 entries would have left exactly those 976. So if
you know how long a real match can be, say so. Filtering afterward doesn't work, since the answers
have by then been chosen from all the matches.

```stet
import ledger/stretches

fn main() {
  // A clerk knows that a reversal comes straight after its entry. The last four cancel by chance.
  cents: List<Int> = [450, -450, 700, 125, -300, -525]
  outcome = stretches.cancel_within(cents, amount => [amount], most_size: 2)
  Console.print("{outcome.remaining}")  // [700, 125, -300, -525]

  // A tester only cares for as many passes as failures over 20 runs or more.
  runs = "PPFPFFPPPFPFFFPPFPPFFPFFPP".bytes
  found = stretches.find_within(runs, [0], run => [if run == 'P' { 1 } else { -1 }], least_size: 20)
  if found.shortest() is some(best) { Console.print("{best.start}..{best.end}") }  // 1..21
}
```

Size is the number of items, whatever their amounts, and both limits are inclusive. Either may be
longer than the list, up to the largest Int.
- With `find_within`, every call on `found` answers for just the matches within the limits. So the
  longest may be part of a stretch that's too long, and the shortest may contain one that's too
  short.
- `cancel_within` has no least size. Removed stretches that touch are measured separately, so
  together they may exceed the limit.
- Size is measured in the original list, so what remains may still cancel. With a most size of 3,
  `5, 3, -3, -5` leaves `5, -5`.
- A limit below 1, or a least above the most, fails with `BadLimits` before any item is looked at.
  It holds the `least_size` and `most_size` that you gave. Otherwise these calls map items and fail
  just as `find` and `cancel` do.

## Trimming blank items
An item is blank if its amount is zero in every quantity, like a memo line or a skipped run. It adds
nothing to a total, so a match may take in any that lie beside it. `trim` drops them from both ends.

```stet
import ledger/stretches

fn main() {
  cents: List<Int> = [0, 0, 5, -5, 0, 9]
  found = stretches.find(cents, [0], amount => [amount])
  if found.longest() is some(best) and found.trim(best) is some(trimmed) {
    Console.print("{best.start}..{best.end}")  // 0..5
    Console.print("{trimmed.start}..{trimmed.end}")  // 2..4
  }
}
```

- Blanks between other items stay in, and items that only cancel each other aren't blank.
- It gives none if the stretch isn't one of `found`'s matches: if it misses the target, is outside
  the limits or runs past the end of the list.
- **The answer is always a match too, so some blanks may stay.** A match that's all blank keeps its
  first item, and with a `least_size`, trimming stops at that size. The blanks at the end go first,
  so with a least size of 3, the example's 0..5 would trim to 1..4.

## Calls
A `Stretch` stands for `items[start..end]`. Its `size()` is at least 1.

| Call | What it returns |
|-|-|
| `find(items, target, amounts_of)` | The `Matches`: the stretches whose amounts add up to `target`. |
| `find_within(items, target, amounts_of, least_size, most_size)` | The same, for just the stretches of those sizes. Either limit can be left out. |
| `found.count()` | How many there are, including those that overlap. |
| `found.iter()` | Each of them as it's asked for, by where they end and then shortest first. |
| `found.longest()`, `found.shortest()` | That match, or none. A tie goes to the earliest. |
| `found.most_disjoint()` | As many matches as can be chosen without sharing an item, in order. |
| `found.trim(stretch)` | That match without the blank items at its ends, or none if it isn't a match. |
| `cancel(items, amounts_of)` | The zero-sum stretches that it `removed`, and the items `remaining`. It leaves as few as it can. |
| `cancel_within(items, amounts_of, most_size)` | The same, but it only removes stretches of up to that size. |
| `cut_out(items, stretches)` | The items that are in none of the stretches. It panics unless those are in order, inside the list and don't overlap, as `most_disjoint`'s are. |

An item can be of any type, even one that borrows, such as a line from `text.lines()`. `cancel` and
`cut_out` return copies, so theirs have to be `Copy`.

An amount can be any Int, and totals are exact even beyond 64 bits. `find` and `cancel` fail with a
`Problem` if there are no quantities, or if an item has a different number of amounts than the
target (for `cancel`, than the first item). If `amounts_of` fails, they pass that failure on.

Time and memory grow in proportion to the number of amounts, whatever the limits are, and listing
adds a constant time for each match that it gives. `trim` only looks at the stretch that it's given.
Each other call on `found` goes over the index again, so keep an answer that you need often.
Five million items with three quantities took about two seconds to index or to cancel, and about
130 bytes each when no running total repeated. Each further quantity adds about 16 bytes to that.

## What's proved
Here `find` and `cancel` include their `_within` forms, and a match has to be within the limits, if
there are some.
- Every stretch that's found, trimmed or removed is nonempty, is within the limits, and meets the
  target exactly in every quantity.
- Listing yields every match once, by where they end and then shortest first, and the count equals
  the number that it yields.
- `longest` and `shortest` return the longest and the shortest match, the earliest if several tie,
  and return none only if there's no match.
- `most_disjoint`'s stretches share no item, and no larger set of matches does that. Each ends as
  early as it can, and is then as short as it can be.
- `trim` returns none just when the stretch isn't a match. It only drops blank items, and only from
  the two ends. A blank only stays at an end if the answer has the least size, or one item, and then
  it's the earliest such answer. Trimming again changes nothing.
- `cancel` keeps the list's totals, and keeps the remaining items in order. No other set of separate
  zero-sum stretches within the limit would leave fewer items. If another would leave as few, then
  `cancel` keeps the last item that the two differ on.
- Without a limit, no stretch of what remains cancels. With one, no zero-sum stretch of the original
  list that's within it remains whole.
- The stretches that `cancel` reports never overlap or nest, and none is two that each cancel.
- `cut_out` returns just the items outside the stretches, in order.
- `find` and `cancel` fail in the cases above, and in no others. A wrong number of amounts is
  reported for the first item that has one, with its position and both numbers. Bad limits are
  reported as they were given, and `amounts_of` isn't called at all.
- Both call `amounts_of` once for each item, from first to last, and only stop early if they fail.
  They never call it again once it has failed or an item is refused, and its failure comes back
  unchanged.
- Every call comes to an end without a panic, if your `amounts_of` does. There are two exceptions:
  `count` may panic from 2^32 items on, and `cut_out` does on stretches that break its conditions.
  Those from `most_disjoint` never break them, and no running total can overflow.

The proofs cover lists of any length, with any number of quantities. `find`, `cancel` and `cut_out`
are generic, and are proved for Int items. The code behind them only sees the amounts. What `find`
and `cancel` answer is proved for any `amounts_of` that has no effects, and the order of its calls
for one that records them and may return anything, or fail. The proofs rely on the standard
library's claims, and take it that memory doesn't run out. The index holds up to 2^32 - 1 different
running totals.

## What's only tested, or checked at run time
- **Time** isn't proved. Every call is tested on lists of 200,000 items under a limit on steps, and
  on five million under a limit on CPU time. Limits that shut out billions of matches are tested on
  up to a million, and so is trimming each match of a listing. That catches work that grows with the
  square of the list, on the few shapes of list that are tried, but not code that's just a few times
  slower.
- **Memory** was only measured by hand.
- **Only tests cover** other types of item, and the wording of a `Problem` or a `BadLimits`.
- **Adding the package** is tested in a new program and over another copy, and so is what each
  example above prints. `stet add` passes, with a note that the claims may rule out a call of
  `panic` and a few guards. They do, apart from the exceptions under "What's proved".
- **Checked on every call** are `cut_out`'s conditions, and that the count fits in an Int.

As a check on the claims themselves, the tests compare the whole answer of each call on `Matches`,
and of `cancel`, with a model that tries every stretch. That includes ties, and how removed
stretches are reported. They use every short list of a few values, with no limits and with every
pair of them up to one past its length, and generated longer lists and limits.
