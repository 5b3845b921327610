# Notes

## Rules that must always hold
1. Every stretch that I'm given, found, trimmed or removed, has at least one item, is within my
   limits, and meets my target exactly in every quantity, however large or negative the amounts are.
2. Listing gives me every such stretch once, and the count is the number that it gives. A limit that
   I give hides no match that's within it, and one that I leave out hides none, however long my list
   is.
3. No match is longer than the longest or shorter than the shortest, and I'm only told that there's
   none when there is none.
4. The stretches that don't overlap share no item, and no larger set of them exists.
5. Removing the stretches that cancel never changes my list's totals, and keeps the other items in
   order. No other choice within my limit leaves fewer items. Without a limit, nothing in what
   remains still cancels. With one, no zero-sum stretch of my original list that's within it remains
   whole.
6. Trimming only drops items that are zero in every quantity, and only from the two ends. Trimming
   the answer again changes nothing.
7. An item with too few or too many amounts is refused, and is never padded or cut short.
8. A limit below 1, or a least size above the most, is refused before any item is looked at, even
   if there are none. The refusal says what I gave.
9. I can add the package as the README says, to a new program or over an older copy, with no error
   and no other step or option. The README's examples then print what they show.

## Other rules
- If the limits are bad and the target is empty too, it's the limits that are refused.
