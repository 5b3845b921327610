# stretches
Finds, counts and cuts out consecutive stretches whose signed amounts reach an exact total, in one
quantity or several at once.

Add it to a Stet program with `stet add PATH_TO_THIS_FOLDER ledger/stretches`, and then:

```stet
import ledger/stretches

data Entry { cents: Int, crates: Int }

fn main() {
  entries: List<Entry> = [
    Entry { cents: 900, crates: 6 },
    Entry { cents: 450, crates: 3 },
    Entry { cents: -450, crates: -3 },
    Entry { cents: 200, crates: 2 },
    Entry { cents: -200, crates: 0 },
  ]

  // Map each item to its amounts, and give a target for each.
  found = stretches.find(entries, [0], entry => [entry.cents])
  Console.print("{found.count()} stretches cancel")  // 3 stretches cancel
  if found.longest() is some(best) { Console.print("{best.start}..{best.end}") }  // 1..5

  // With two quantities, both have to cancel.
  outcome = stretches.cancel(entries, entry => [entry.cents, entry.crates])
  Console.print("{outcome.remaining.map(entry => entry.cents)}")  // [900, 200, -200]
}
```

demo/main.stet is a longer program, which also finds the longest stretch with equal numbers of each
outcome.

## Limits on size
**In a long list, stretches match by chance.** Hundreds of unrelated entries can happen to add up to
zero, and `cancel` removes them as one stretch. In one ledger of 10,000 entries, it removed 651 of
the 976 that were really open. So if you know how long a real match can be, say so. Filtering
afterward doesn't work, since the answers have by then been chosen from all the matches.

**A limit makes chance matches rarer, but doesn't rule them out, above all where amounts repeat.**
A limit of 10 happened to leave exactly those 976. But in another ledger of 10,000 entries, with 20
repeating prices, the same limit hid 182 of the 3,408 that were open.

```stet
import ledger/stretches

fn main() {
  // A clerk knows that a reversal comes straight after its entry, with not even a memo line
  // between them. The last four cancel by chance.
  cents: List<Int> = [450, -450, 700, 125, -300, -525]
  outcome = stretches.cancel_within(cents, amount => [amount], most_size: 2)
  Console.print("{outcome.remaining}")  // [700, 125, -300, -525]

  // A tester only cares for as many passes as failures over 20 runs or more.
  runs = "PPFPFFPPPFPFFFPPFPPFFPFFPP".bytes
  found = stretches.find_within(runs, [0], run => [if run == 'P' { 1 } else { -1 }], least_size: 20)
  if found.shortest() is some(best) { Console.print("{best.start}..{best.end}") }  // 1..21
}
```

**Always label a limit, as these examples do.** A lone limit with no label is the most size in
`cancel_within`, but the *least* size in `find_within`. Finding 0 in the `cents` above with
`most_size: 2` lists just 0..2. With a bare `2`, it lists 0..2, 2..6 and 0..6.

Size is the number of items, including [blank ones](#blank-items), and both limits are inclusive.
Either may be longer than the list, up to the largest Int.
- With `find_within`, every call on `found` answers for just the matches within the limits. So the
  longest may be part of a stretch that's too long, and the shortest may contain one that's too
  short.
- `cancel_within` has no least size. Removed stretches that touch are measured separately, so
  together they may exceed the limit.
- Size is measured in the original list, so what remains may still cancel. With a most size of 3,
  `5, 3, -3, -5` leaves `5, -5`.
- A limit below 1, or a least above the most, fails with `BadLimits` before any item is looked at.
  It holds the `least_size` and `most_size` that you gave. Otherwise these calls map items and fail
  just as `find` and `cancel` do.

### Putting reversals first
Amounts alone can't tell which entries belong together, so canceling has one rule: leave the fewest
items. Even with a small limit, that can part an entry from its reversal, and hide open entries
instead. To put reversals first, cancel with a most size of 2, and then cancel what remains with the
wider limit.

```stet
import ledger/stretches

fn main() {
  // The 450 was reversed, and the 900 was paid in two parts. The 200 and the 250 are open.
  cents: List<Int> = [450, -450, 200, 250, 900, -400, -500]

  // In one step, -450, 200 and 250 cancel by chance, and the entry that was reversed is left.
  at_once = stretches.cancel_within(cents, amount => [amount], most_size: 3)
  Console.print("{at_once.remaining}")  // [450]

  // In two steps, the reversal goes first.
  first = stretches.cancel_within(cents, amount => [amount], most_size: 2)
  Console.print("{first.remaining}")  // [200, 250, 900, -400, -500]
  second = stretches.cancel_within(first.remaining, amount => [amount], most_size: 3)
  Console.print("{second.remaining}")  // [200, 250]
}
```

- **The second step can still match by chance.** So can the first, where two unrelated entries with
  opposite amounts lie side by side.
- The second step's sizes, and the positions in `second.removed`, are those of the shorter list.

## Blank items
An item is blank if its amount is zero in every quantity, like a memo line or a skipped run.
**A blank counts toward a size, and is a match for 0 by itself.** So a memo line can hide a
reversal. If blanks shouldn't count, leave them out of your list. Positions are then those of the
shorter list.

```stet
import ledger/stretches

fn main() {
  // With the memo line, the reversal takes three items. So only the memo line is removed.
  cents: List<Int> = [450, 0, -450]
  outcome = stretches.cancel_within(cents, amount => [amount], most_size: 2)
  Console.print("{outcome.remaining}")  // [450, -450]

  // The shortest match for 0 is the memo line alone.
  found = stretches.find(cents, [0], amount => [amount])
  if found.shortest() is some(best) { Console.print("{best.start}..{best.end}") }  // 1..2

  // Without it, the reversal cancels.
  no_blanks = cents.filter(amount => amount != 0)
  cleared = stretches.cancel_within(no_blanks, amount => [amount], most_size: 2)
  Console.print("{cleared.remaining}")  // []
}
```

### Trimming them
A blank adds nothing to a total, so a match may take in any that lie beside it. `trim` drops them
from both ends.

```stet
import ledger/stretches

fn main() {
  cents: List<Int> = [0, 0, 5, -5, 0, 9]
  found = stretches.find(cents, [0], amount => [amount])
  if found.longest() is some(best) and found.trim(best) is some(trimmed) {
    Console.print("{best.start}..{best.end}")  // 0..5
    Console.print("{trimmed.start}..{trimmed.end}")  // 2..4
  }
}
```

- Blanks between other items stay in, and items that only cancel each other aren't blank.
- It gives none if the stretch isn't one of `found`'s matches: if it misses the target, is outside
  the limits or runs past the end of the list.
- **The answer is always a match too, so some blanks may stay.** A match that's all blank keeps its
  first item, and with a `least_size`, trimming stops at that size. The blanks at the end go first,
  so with a least size of 3, the example's 0..5 would trim to 1..4.

## Calls
A `Stretch` stands for `items[start..end]`. Its `size()` is at least 1.

| Call | What it returns |
|-|-|
| `find(items, target, amounts_of)` | The `Matches`: the stretches whose amounts add up to `target`. |
| `find_within(items, target, amounts_of, least_size: a, most_size: b)` | The same, for just the stretches of those sizes. Either limit can be left out, so label them. |
| `found.count()` | How many there are, including those that overlap. |
| `found.iter()` | Each of them as it's asked for, by where they end and then shortest first. |
| `found.longest()`, `found.shortest()` | That match, or none. A tie goes to the earliest. |
| `found.most_disjoint()` | As many matches as can be chosen without sharing an item, in order. |
| `found.trim(stretch)` | That match without the blank items at its ends, or none if it isn't a match. |
| `cancel(items, amounts_of)` | The zero-sum stretches that it `removed`, and the items `remaining`. It leaves as few as it can. |
| `cancel_within(items, amounts_of, most_size: b)` | The same, but it only removes stretches of up to that size. |
| `cut_out(items, stretches)` | The items that are in none of the stretches. It panics unless those are in order, inside the list and don't overlap, as `most_disjoint`'s are. |

An item can be of any type, even one that borrows, such as a line from `text.lines()`. `cancel` and
`cut_out` return copies, so theirs have to be `Copy`.

An amount can be any Int, and totals are exact even beyond 64 bits. `find` and `cancel` fail with a
`Problem` if there are no quantities, or if an item has a different number of amounts than the
target (for `cancel`, than the first item). If `amounts_of` fails, they pass that failure on.

## Time and memory
Time and memory grow in proportion to the number of amounts, whatever the limits are, and listing
adds a constant time for each match that it gives. `trim` only looks at the stretch that it's given.
Each other call on `found` goes over the index again, so keep an answer that you need often.

**This README's figures are for a native build, unless they name another.** Five million items with
three quantities took about two seconds to index or to cancel, and about 130 bytes each when no
running total repeated. Each further quantity adds about 16 bytes to that. The index holds fewer
than 2^32 different running totals.

**Built with `--lib js` and run under node, the index holds at most 2^24 totals (16,777,216), and
memory may run out well before that.** Finding 1 in five million ones took about 5 seconds and
1.5 GB. Ten million took about 7 GB, and may not finish, and 17 million ran out of memory.

For a long list, use a native build, or `--lib wasm` if you call it from JavaScript. Wasm doesn't
have that cap, and took 4 to 6 seconds for the 17 million. But it ran out of memory at 40 million,
near 4 GB, so a list that long needs a native build.

## What's proved
Here `find` and `cancel` include their `_within` forms. A match is a stretch that meets the target
and is within any limits that you gave.
- Every stretch that's found, trimmed or removed is nonempty, is within the limits, and meets the
  target exactly in every quantity.
- A limit that you leave out of `find_within`, or give as `none`, shuts out no match, however long
  the list is, and never gets the call refused.
- Listing yields every match once, by where they end and then shortest first, and the count equals
  the number that it yields.
- `longest` and `shortest` return the longest and the shortest match, the earliest if several tie,
  and return none only if there's no match.
- `most_disjoint`'s stretches share no item, and no larger set of matches does that. Each ends as
  early as it can, and is then as short as it can be.
- `trim` returns none just when the stretch isn't a match. It only drops blank items, and only from
  the two ends. It drops them all, unless that would leave no items, or fewer than the least size.
  Then it keeps just enough, and drops those at the end first. Trimming again changes nothing.
- `cancel` keeps the list's totals, and keeps the remaining items in order. No other set of separate
  zero-sum stretches within the limit would leave fewer items. In a tie, it keeps the later item,
  so `5, -5, 5` loses its first two.
- Without a limit, no stretch of what remains cancels. With one, no zero-sum stretch of the original
  list that's within it remains whole.
- The stretches that `cancel` reports never overlap or nest, and none of them could be split into
  two that each cancel.
- `cut_out` returns just the items outside the stretches, in order.
- `find` and `cancel` fail just when the limits are bad, there are no quantities, an item has the
  wrong number of amounts, or `amounts_of` fails. They name the first item with a wrong number, and
  say how many it has and should have. Bad limits are reported as you gave them, before any item is
  looked at.
- Both call `amounts_of` once for each item, from first to last, and only stop early if they fail.
  They never call it again once it has failed or an item is refused, and its failure comes back
  unchanged.
- Every call comes to an end without a panic, if your `amounts_of` does. There are two exceptions:
  `count` may panic from 2^32 items on, and `cut_out` panics on stretches that overlap, are out of
  order or run past the list. Those that `most_disjoint` gives for the same list are always safe.
- No running total can overflow.

The proofs cover lists of any length, with any number of quantities. They take it that:
- Your items are Ints, or for the rule on leaving a limit out, are just lists of their amounts.
  Other types run the same code, which only looks at their amounts.
- Your `amounts_of` has no effects, such as changing a variable or reading a file. The rule on the
  order of its calls doesn't need that.
- Memory doesn't run out, and the index can hold all the list's different running totals. That's
  fewer than 2^32 in a native build, and at most 2^24 in the `js` build.
- The standard library's own claims are true.

## What's only tested, or checked at run time
- **Time** isn't proved. Every call is tested on lists of 200,000 items under a limit on steps, and
  on five million under a limit on CPU time. Limits that shut out billions of matches are tested on
  up to a million, and so is trimming each match of a listing. That catches work that grows with the
  square of the list, on the few shapes of list that are tried, but not code that's just a few times
  slower.
- **Memory** was only measured by hand, and so were the `js` and `wasm` builds. The tests run a
  native build.
- **Only tests cover** other types of item, and the wording of a `Problem` or a `BadLimits`.
- **Which limit a lone unlabeled number is** in `find_within` is tested on one list.
- **Putting reversals first** is tested on generated ledgers whose prices repeat, where each sale is
  open or is reversed straight away. Nothing checks that your entries really belong together.
- **Adding the package** is tested in a new program and over another copy, and so is what each
  example above prints. `stet add` passes, but notes a call of `panic`, a few unproved guards and a
  loop that may not end. The proofs rule those out, apart from the two panics named above.
- **Checked on every call** are `cut_out`'s conditions, and that the count fits in an Int. If you
  build a `Stretch` yourself, that panics unless its start is before its end.

As a check on the claims themselves, the tests compare the whole answer of each call on `Matches`,
and of `cancel`, with a model that tries every stretch. That includes ties, and how removed
stretches are reported. They use every short list of a few values, with no limits and with every
pair of them up to one past its length, and generated longer lists and limits.
