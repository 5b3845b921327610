# Notes

## Open questions about the spec
- **Which stretches are removed when those that cancel overlap?** The spec doesn't say. We remove
  those that leave the fewest items, so `5, -5, 1, 2, 2` leaves `5`. Canceling from the left would
  leave `1, 2, 2`. The totals are the same either way.
- **Does "the most that don't overlap" count stretches or items?** We count stretches.
- **Should `cut_out` accept stretches that overlap, or are out of order?** We panic. So cutting out
  every listed match works for `5, -5, 7`, and panics for `5, -5, 5`. It could instead fail with a
  `Problem`, or remove each item that's in any of them. But that can change the list's totals even
  when each stretch cancels: here it would remove all three items.

## Rules that must always hold
1. Every stretch that I'm given has at least one item, and meets my target exactly in every
   quantity, however large or negative the amounts are.
2. Listing gives me every such stretch once, and the count is the number that it gives.
3. No match is longer than the longest or shorter than the shortest, and I'm only told that there's
   none when there is none.
4. The stretches that don't overlap share no item, and no larger set of them exists.
5. Removing the stretches that cancel never changes my list's totals, and keeps the other items in
   order.
6. Nothing in what remains still cancels.
7. An item with too few or too many amounts is refused, and is never padded or cut short.

## Other rules
- Each of the matches that don't overlap ends as early as it can, and is then as short as it can be.
  Two of them may touch.
- If two ways to cancel leave as many items, the later item stays: `5, -5, 5` loses its first two.
- Removed stretches that touch are reported separately. One that's nested in another isn't reported.
- `amounts_of` is called once for each item, from first to last, and for none after a failure.
