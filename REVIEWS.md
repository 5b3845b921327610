# Reviews

## 2027-01-09, at 2b2b193: no bug found
All of this was tried from new programs that added the package as README.md says.
- **Answers.** 60,000 random lists agreed with a separate brute-force model, on every call and on
  trimming every stretch. They had up to 30 items and five quantities, many blanks and ties, the
  largest and smallest Ints, targets taken from a known stretch, and limits from 1 to the largest
  Int.
- **Size.** On 17 shapes of five million items, five of them with limits too, indexing or canceling
  took under 3 seconds, and memory was about what README.md says. Twenty million took 8 seconds to
  index. Trimming was as fast in a list of ten million as in one of ten thousand.
- **Callers.** Borrowed items, a mapping that fails or has effects, a copied or finished listing,
  one `Matches` read by several tasks, and bad limits all behaved as described. A caller's
  `stet release` passed, and a case with totals past 64 bits was right in JavaScript and Wasm too.

### For the owner to decide
These follow the rules as they're written, but could hurt a user.
1. **A memo line can hide a reversal.** Blanks count toward a size, so in `450, 0, -450`,
   `cancel_within` with the README's most size of 2 leaves `450, -450` unexplained. A blank is also
   a match for 0 by itself, so `shortest` and `most_disjoint` give just the memo line, 1..2, and
   cutting that out leaves the same pair. Trimming helps with neither. Should blanks count?
2. **A trimmed match may still have a blank at an end,** with nothing to say so. In
   `0, 0, 5, -5, 0, 9`, 0..2 trims to the memo line 0..1, and with a least size of 3, 0..5 trims to
   1..4. This is the open question in NOTES.md.
3. **Without a limit, `cancel` removes open entries that add up to zero by chance.** Of five million
   unrelated amounts between -100,000 and 100,000, it left 8,298. README.md warns of this, but its
   first example has no limit.
4. **Two mistakes by a caller panic, and can't be caught as failures.** Trimming each match of a
   listing gives repeats and overlaps, as in `0, 5, -5, 0`, and `cut_out` panics on those. And
   building an empty `Stretch`, such as 2..2, panics before `trim` can give none for it.

### A gap in the checks
No claim says that a limit that's left out of `find_within` is no limit. With `most_size` left out,
the only answer that's checked is a README example's, on 26 items. It works today, on 200,000 items.
But in a scratch copy whose default was 1,000, `stet prove` and `stet test --scripts` both passed.

## 2027-01-09, at 52cc608: no bug found
This looked where the review above didn't, mostly at what the proofs take for granted.
- **Other types of item.** Lists of optionals that begin with none, empty records, text, arrays,
  trees, `Frozen`s and others gave the same answers as their amounts did as Ints, natively and in
  JavaScript and Wasm. Editing the list, the target or an answer afterward changed none of the
  others. A mapping could reuse one buffer, or call the package itself.
- **Totals at a number's edge.** 50,000 random lists whose totals cross 2^31, 2^32, 2^53, 2^63 or
  2^64 agreed with brute force on all three targets, for listing, the count, the longest's size,
  which stretches `trim` accepts, and how many items `cancel_within` leaves and their totals.
- **Time and memory.** Amounts that are a power of two, in one quantity or in all of up to 40,
  didn't slow the index. Ten million amounts, in rows of 100 up to a million quantities, took under
  half a second. Taking the first few matches of a long listing didn't copy the index, and 30,000
  calls that failed or panicked at the last item leaked no memory.
- **Depending on it.** It worked when added from a zip, over its real version at 2c6756b, and both
  directly and through another package, and `stet publish` passed. A caller with `must not panic`
  could prove its indexing and its `cut_out`, leaving out `count`. An empty `Stretch` in JSON was
  refused without a panic.

### For the owner to decide
These are new. None breaks a rule, but each could hurt a user.
1. **Even with a small limit, `cancel_within` can split a reversal and hide open entries.** In
   `450, -450, 200, 250` with a most size of 3, it removes `-450, 200, 250`, since that leaves the
   fewest items (rule 5). So the clerk is shown the 450 that was reversed, and neither open entry.
   README.md's ledger, where a limit of 10 is exact, may suggest that this can't happen. But it's
   common if amounts repeat. Take 10,000 entries, of which 3,330 are open and the rest are reversed
   straight away. With 20 prices from 500 to 10,000, a limit of 10 hid 217 open entries and left
   102 reversed ones, and a limit of 3 hid 34. With 100 prices, a limit of 10 hid 44. A limit of 2
   was exact, and so was 10 with 100,000 prices. Should an entry and its reversal go first, or
   should README.md warn of this?
2. **The same unlabeled number is opposite limits in the two calls.**
   `cancel_within(items, amounts_of, 2)` means at most 2, but `find_within(items, [0], amounts_of, 2)`
   means at least 2. On `450, -450, 700, 125, -300, -525`, the second finds 2..6 and 0..6 as well as
   0..2, and those are the chance matches that the caller meant to shut out. Nothing warns of it.
   README.md's examples do use the labels.
3. **In JavaScript the index holds far less than README.md's 2^32 running totals.** Under node,
   finding 1 in 17 million ones ended with `Aborted` (`stopped: Memory`), while 16.7 million worked.
   That fits the 2^24 keys that `stet doc JAVASCRIPT` allows a Map. It's slow well before that: five
   million took 5 seconds and 1.5 GB, and ten million took 40 seconds and 7 GB. Wasm did all 17
   million in 5 seconds. README.md doesn't say that its figures are for a native build.
