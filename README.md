# stretches
This Stet package finds, counts and cuts out consecutive stretches of a list whose signed amounts
reach an exact total, in one quantity or several at once. A clerk can use it to clear the entries
that cancel out, and a tester to find the longest stretch with equal numbers of each outcome.

Add it to your program with `stet add PATH_TO_THIS_FOLDER ledger/stretches`. Then put this in
src/main.stet, and run it with `stet run`. The comments show what it prints.

```stet
import ledger/stretches

data Entry { cents: Int, crates: Int }

fn main() {
  entries: List<Entry> = [
    Entry { cents: 900, crates: 6 },
    Entry { cents: 450, crates: 3 },
    Entry { cents: -450, crates: -3 },
    Entry { cents: 200, crates: 2 },
    Entry { cents: -200, crates: 0 },
  ]

  // Map each item to its amounts, and give a target for each.
  found = stretches.find(entries, [0], entry => [entry.cents])
  Console.print("{found.count()} stretches cancel")  // 3 stretches cancel
  if found.longest() is some(best) { Console.print("{best.start}..{best.end}") }  // 1..5

  // With two quantities, both have to cancel.
  outcome = stretches.cancel(entries, entry => [entry.cents, entry.crates])
  Console.print("{outcome.remaining.map(entry => entry.cents)}")  // [900, 200, -200]
}
```

demo/main.stet is a longer program. Before you cancel a real ledger, read about
[chance matches](#chance-matches), since they can hide entries that are still open.

## Calls
A `Stretch` stands for `items[start..end]`, and its `size()` is its number of items. A *match* is a
stretch that meets the target exactly in every quantity, and is within any limits that you gave.

| Call | What it returns |
|-|-|
| `find(items, target, amounts_of)` | The `Matches`, which are called `found` below. |
| `find_within(items, target, amounts_of, least_size: a, most_size: b)` | The same, for just the stretches of those sizes. Either limit can be left out. |
| `found.count()` | How many matches there are, including those that overlap. |
| `found.iter()` | Each match once, as it's asked for, by where they end and then shortest first. |
| `found.longest()`, `found.shortest()` | That match, or none if there's no match. A tie goes to the earliest. |
| `found.most_disjoint()` | As many matches as can be chosen without sharing an item, in order. They may touch. Each ends as early as it can, and is then as short as it can be. |
| `found.trim(stretch)` | That match without the [blank items](#blank-items) at its ends. |
| `cancel(items, amounts_of)` | The zero-sum stretches that it `removed`, and the items `remaining`, in order. It leaves as few as it can. In a tie it keeps the later item, so `5, -5, 5` loses its first two. |
| `cancel_within(items, amounts_of, most_size: b)` | The same, but it only removes stretches of up to that size. |
| `cut_out(items, stretches)` | The items that are in none of the stretches, in order. |

**Always label a limit.** A lone limit with no label is the most size in `cancel_within`, but the
*least* size in `find_within`.

An amount can be any Int, and totals are exact even beyond 64 bits. An item can be of any type, even
one that borrows, such as a line from `text.lines()`. `cancel` and `cut_out` return copies, so their
items have to be `Copy`.

### Failures and panics
`find`, `cancel` and their `_within` forms call `amounts_of` once for each item, from first to last.
They stop at the first of these failures:
- A limit below 1, or a least size above the most, fails with `BadLimits` before any item is looked
  at. It holds the `least_size` and `most_size` that you gave.
- They fail with a `Problem` if there are no quantities, or if an item has a different number of
  amounts than the target (for `cancel`, than the first item). It names that item, and says how many
  it has and should have.
- If `amounts_of` fails, they pass its failure on unchanged.

Three things are checked on every call, and panic if they don't hold:
- The stretches that you give `cut_out` have to be in order and inside the list, and not overlap.
- A `Stretch` that you build has to start before its end.
- The count has to fit in an Int, which it always does for fewer than 2^32 items.

## Chance matches
**In a long list, stretches match by chance.** Hundreds of unrelated entries can happen to add up to
zero, and `cancel` removes them as one stretch. In one ledger of 10,000 entries, it removed 651 of
the 976 that were really open. So if you know how long a real match can be, give a limit. Filtering
afterward doesn't work, since the answers have by then been chosen from all the matches.

```stet
import ledger/stretches

fn main() {
  // A clerk knows that a reversal comes straight after its entry, with not even a memo line
  // between them. The last four cancel by chance.
  cents: List<Int> = [450, -450, 700, 125, -300, -525]
  outcome = stretches.cancel_within(cents, amount => [amount], most_size: 2)
  Console.print("{outcome.remaining}")  // [700, 125, -300, -525]

  // A tester only cares for as many passes as failures over 20 runs or more.
  runs = "PPFPFFPPPFPFFFPPFPPFFPFFPP".bytes
  found = stretches.find_within(runs, [0], run => [if run == 'P' { 1 } else { -1 }], least_size: 20)
  if found.shortest() is some(best) { Console.print("{best.start}..{best.end}") }  // 1..21
}
```

Both limits are inclusive, and either may be longer than the list, up to the largest Int.
- The longest match may be part of a stretch that's too long, and the shortest may contain one
  that's too short.
- `cancel_within` has no least size. It measures removed stretches that touch separately, so
  together they may exceed the limit.
- Size is measured in the original list, so what remains may still cancel. With a most size of 3,
  `5, 3, -3, -5` leaves `5, -5`.

### Putting reversals first
**A limit makes chance matches rarer, but doesn't rule them out, above all where amounts repeat.** A
limit of 10 happened to leave exactly those 976. But in another ledger of 10,000 entries, with 20
repeating prices, it hid 182 of the 3,408 that were open.

Amounts alone can't tell which entries belong together, so even with a small limit, leaving the
fewest items can part an entry from its reversal. To put reversals first, cancel with a most size of
2, and then cancel what remains with the wider limit.

```stet
import ledger/stretches

fn main() {
  // The 450 was reversed, and the 900 was paid in two parts. The 200 and the 250 are open.
  cents: List<Int> = [450, -450, 200, 250, 900, -400, -500]

  // In one step, -450, 200 and 250 cancel by chance, and the entry that was reversed is left.
  at_once = stretches.cancel_within(cents, amount => [amount], most_size: 3)
  Console.print("{at_once.remaining}")  // [450]

  // In two steps, the reversal goes first.
  first = stretches.cancel_within(cents, amount => [amount], most_size: 2)
  Console.print("{first.remaining}")  // [200, 250, 900, -400, -500]
  second = stretches.cancel_within(first.remaining, amount => [amount], most_size: 3)
  Console.print("{second.remaining}")  // [200, 250]
}
```

**The second step can still match by chance.** So can the first, where two unrelated entries with
opposite amounts lie side by side. The second step's sizes, and the positions in `second.removed`,
are those of the shorter list.

## Blank items
An item is blank if its amount is zero in every quantity, like a memo line or a skipped run. **A
blank counts toward a size, and is a match for 0 by itself.** So a memo line can hide a reversal. If
blanks shouldn't count, leave them out of your list. Positions are then those of the shorter list.

```stet
import ledger/stretches

fn main() {
  // With the memo line, the reversal takes three items. So only the memo line is removed.
  cents: List<Int> = [450, 0, -450]
  outcome = stretches.cancel_within(cents, amount => [amount], most_size: 2)
  Console.print("{outcome.remaining}")  // [450, -450]

  // The shortest match for 0 is the memo line alone.
  found = stretches.find(cents, [0], amount => [amount])
  if found.shortest() is some(best) { Console.print("{best.start}..{best.end}") }  // 1..2

  // Without it, the reversal cancels.
  no_blanks = cents.filter(amount => amount != 0)
  cleared = stretches.cancel_within(no_blanks, amount => [amount], most_size: 2)
  Console.print("{cleared.remaining}")  // []
}
```

A match may also take in any blanks that lie beside it, and `trim` drops those from both ends.

```stet
import ledger/stretches

fn main() {
  cents: List<Int> = [0, 0, 5, -5, 0, 9]
  found = stretches.find(cents, [0], amount => [amount])
  if found.longest() is some(best) and found.trim(best) is some(trimmed) {
    Console.print("{best.start}..{best.end}")  // 0..5
    Console.print("{trimmed.start}..{trimmed.end}")  // 2..4
  }
}
```

- Blanks between other items stay in, and items that only cancel each other aren't blank.
- `trim` gives none just when the stretch isn't a match, because it misses the target, is outside
  the limits or runs past the end of the list.
- **The answer is always a match too, so some blanks may stay.** Trimming stops at the least size,
  or at one item, and the blanks at the end go first. So a match that's all blank keeps its first
  item, and with a least size of 3, the example's 0..5 would trim to 1..4.

## Time and memory
Time and memory grow in proportion to the number of amounts, whatever the limits are, and listing
adds a constant time for each match that it gives. `trim` only looks at the stretch that it's given.
Each other call on `found` goes over the index again, so keep an answer that you need often.

**In a native build,** five million items with three quantities took about two seconds to index or
to cancel, and about 130 bytes each when no running total repeated. Each further quantity adds about
16 bytes to that. The index holds fewer than 2^32 different running totals.

**Built with `--lib js` and run under node, the index holds at most 2^24 totals (16,777,216), and
memory may run out well before that.** Finding 1 in five million ones took about 5 seconds and 1.5
GB. Ten million took about 7 GB, and may not finish, and 17 million ran out of memory.

To search a long list from JavaScript, use `--lib wasm`. It doesn't have that cap, and took 4 to 6
seconds for the 17 million. But it ran out of memory at 40 million, near 4 GB, so a list that long
needs a native build.

## What's proved
These hold for lists of any length, with any number of quantities.
- Every call returns just what [the table](#calls) says, including the order and the ties. The count
  equals the number of matches that listing yields.
- Every stretch that's found, trimmed or removed is nonempty, is within the limits, and meets the
  target exactly. No running total can overflow.
- A limit that you leave out of `find_within`, or give as `none`, shuts out no match, and never gets
  the call refused.
- `trim` follows the rules under [Blank items](#blank-items), and trimming again changes nothing.
- Canceling keeps the list's totals. Without a limit, no stretch of what remains cancels. With one,
  no zero-sum stretch of the original list that's within it remains whole.
- The removed stretches never overlap or nest, and none could be split into two that each cancel.
- The calls map items and fail just as [Failures and panics](#failures-and-panics) says.
- Every call comes to an end if your `amounts_of` does, and the package only panics in the three
  ways that are listed there. The stretches from `most_disjoint` are always safe to cut out of their
  list.

The proofs take it that:
- Your items are Ints, or for most of the rules on `find_within`, are just lists of their amounts.
  Other types run the same code, which only looks at their amounts.
- Your `amounts_of` has no effects, such as changing a variable or reading a file. The rule on the
  order of its calls doesn't need that.
- Memory doesn't run out, and the index can hold all the list's different running totals.
- The standard library's own claims are true.

## What's only tested
- **Time** is tested on lists of 200,000 items under a cap on steps, and on five million under a cap
  on CPU time. Limits that shut out billions of matches are tested on up to a million items, and so
  is trimming each match of a listing. That catches work that grows with the square of the list, on
  the few shapes of list that are tried, but not code that's just a few times slower.
- **Memory** was only measured by hand, and so were the `js` and `wasm` builds. The tests run a
  native build.
- **Only tests cover** other types of item, the wording of a `Problem` or a `BadLimits`, and which
  limit an unlabeled number is.
- **Putting reversals first** is tested on generated ledgers whose prices repeat, where each sale is
  open or is reversed straight away. Nothing checks that your entries really belong together.
- **Adding the package** is tested in a new program and over another copy, and so is what each
  example above prints. `stet add` passes, but notes a call of `panic`, a few unproved guards and a
  loop that may not end. The proofs rule those out, apart from the three panics above.

As a check on the claims themselves, the tests compare the whole answers of `cancel` and of each
call on `Matches` with a model that tries every stretch. They use every short list of a few values,
with no limits and with every pair of them up to one past its length, and generated longer lists.
