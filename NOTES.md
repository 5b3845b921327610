# Notes

## Open questions about the spec
None.

## Rules that must always hold
1. Every stretch that I'm given, found, trimmed or removed, has at least one item, is within my
   limits, and meets my target exactly in every quantity, however large or negative the amounts are.
2. Listing gives me every such stretch once, and the count is the number that it gives. Limits hide
   no match that's within them.
3. No match is longer than the longest or shorter than the shortest, and I'm only told that there's
   none when there is none.
4. The stretches that don't overlap share no item, and no larger set of them exists.
5. Removing the stretches that cancel never changes my list's totals, and keeps the other items in
   order. No other choice within my limit leaves fewer items.
6. Without a limit, nothing in what remains still cancels. With one, no zero-sum stretch of my
   original list that's within it remains whole.
7. An item with too few or too many amounts is refused, and is never padded or cut short.
8. A limit below 1, or a least size above the most, is refused before any item is looked at, even
   if there are none. The refusal says what I gave.
9. I can add the package as the README says, to a new program or over an older copy, with no error
   and no other step or option. The README's examples then print what they show.
10. Trimming only drops blank items, and only from the two ends. An item is blank if its amount is
    zero in every quantity.
11. Trimming a stretch that I've already trimmed changes nothing.
12. A limit that I leave out shuts out no match, however long my list is.

## Other rules
- Each of the matches that don't overlap ends as early as it can, and is then as short as it can be.
  Two of them may touch.
- If two ways to cancel leave as many items, the later item stays: `5, -5, 5` loses its first two.
- Removed stretches that touch are reported separately. One that's nested in another isn't reported.
- `amounts_of` is called once for each item, from first to last, and for none after a failure.
- If the limits are bad and the target is empty too, it's the limits that are refused.
- Trimming gives none just when the stretch isn't one of the matches. Its time may grow with the
  stretch, but not with the rest of the list.
- Trimming stops at the least size, or at one item, so its answer is always a match. If it has to
  keep some blanks, it drops those at the end first.
- Cutting out refuses stretches that overlap, since removing those could change the totals.
