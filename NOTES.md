# Notes

## Open questions about the spec
None.

## Rules that must always hold
They hold for a steered answer too.
1. Every row and every column is in exactly one group, and no group is empty.
2. A block's count is the number of filled cells in it, so the counts add up to the table's.
3. A split is kept only if it shortens the total description, with the groups' own cost included.
4. The display order shows every row and column once, with each group's members side by side.
5. A cell that's reported as surprising really does break its block's pattern, and no cell that's
   left out is more surprising.
6. The table is the one that I gave: no filled cell is lost, invented or counted twice.
7. On a held side, two labelled lines share a group exactly when they share a label, and there are
   as many groups as labels.
8. No side has more groups than its limit.

## Other rules that a user would notice
- Row groups are numbered from the most filled cells to the fewest. Each column group is placed by
  the row group in which it's densest, or by the earliest of those if several are equal. Column
  groups that are placed by the same row group go from the densest to the sparsest, and a group of
  empty columns is last.
- In a tie, the group with the earlier first member comes first. Within a group, members keep their
  order.
- Surprises that tie are listed by row and then by column.
- A block that's exactly half full has no pattern to break, so it has no surprises.
- A table may have no rows or no columns, and then has no groups on that side.
- If splitting the most mixed group doesn't help, the next most mixed is tried. A split that doesn't
  pay is never kept, even if later ones would make up for it.
- Regrouping goes on while it saves anything, however little.
- Labels are a start or are held. Only which lines share a label matters, and not its value.
- In a start, the lines with no label begin as one more group, and a side with no list begins as one
  group. The beginning groups come back if the search finds nothing shorter.
- On a held side, a line with no label joins the group that regrouping chooses for it.
- If the answer without limits meets them, it's the answer with them too. A start may have more
  groups than its limit.
- With nothing held, the answer is never longer than one block. If the beginning groups meet the
  limits and every held line has a label, it's never longer than they are.
- Steering is refused for a list of the wrong length, a limit below 1, a held side that has lines
  but no label, a held side with more groups than its limit, or labels that would begin with more
  than 10 million blocks.
