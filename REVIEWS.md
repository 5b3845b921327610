# Reviews

## 2027-01-09, at 2b2b193: no bug found
All of this was tried from new programs that added the package as README.md says.
- **Answers.** 60,000 random lists agreed with a separate brute-force model, on every call and on
  trimming every stretch. They had up to 30 items and five quantities, many blanks and ties, the
  largest and smallest Ints, targets taken from a known stretch, and limits from 1 to the largest
  Int.
- **Size.** On 17 shapes of five million items, five of them with limits too, indexing or canceling
  took under 3 seconds, and memory was about what README.md says. Twenty million took 8 seconds to
  index. Trimming was as fast in a list of ten million as in one of ten thousand.
- **Callers.** Borrowed items, a mapping that fails or has effects, a copied or finished listing,
  one `Matches` read by several tasks, and bad limits all behaved as described. A caller's
  `stet release` passed, and a case with totals past 64 bits was right in JavaScript and Wasm too.

### For the owner to decide
These follow the rules as they're written, but could hurt a user.
1. **A memo line can hide a reversal.** Blanks count toward a size, so in `450, 0, -450`,
   `cancel_within` with the README's most size of 2 leaves `450, -450` unexplained. A blank is also
   a match for 0 by itself, so `shortest` and `most_disjoint` give just the memo line, 1..2, and
   cutting that out leaves the same pair. Trimming helps with neither. Should blanks count?
2. **A trimmed match may still have a blank at an end,** with nothing to say so. In
   `0, 0, 5, -5, 0, 9`, 0..2 trims to the memo line 0..1, and with a least size of 3, 0..5 trims to
   1..4. This is the open question in NOTES.md.
3. **Without a limit, `cancel` removes open entries that add up to zero by chance.** Of five million
   unrelated amounts between -100,000 and 100,000, it left 8,298. README.md warns of this, but its
   first example has no limit.
4. **Two mistakes by a caller panic, and can't be caught as failures.** Trimming each match of a
   listing gives repeats and overlaps, as in `0, 5, -5, 0`, and `cut_out` panics on those. And
   building an empty `Stretch`, such as 2..2, panics before `trim` can give none for it.

### A gap in the checks
No claim says that a limit that's left out of `find_within` is no limit. With `most_size` left out,
the only answer that's checked is a README example's, on 26 items. It works today, on 200,000 items.
But in a scratch copy whose default was 1,000, `stet prove` and `stet test --scripts` both passed.
