# Reviews

## 2027-01-08, at d0cf477
Tried through a caller that isn't committed:
- 48,000 random steerings of small tables, with empty sides and extreme labels and limits. None
  panicked. Every answer met its limits and least sizes, had the length that README.md's formulas
  give, and was the same answer wherever one is promised.
- Surprises on 300 steered tables, against exact fractions. All matched.
- Tables built from a known answer, with many ties: equal blocks, their complements, bands,
  triangles, and shops of up to 50,000 customers. Least sizes ran from 2 to the whole side.
- Placing new rows and columns with 0.2% to 100% of them labelled, and starts with a label for each
  row, in several orders of the rows.

### Bug: a start with a label for each row can use up all memory
**Input.** A table of 100,000 rows by 80 columns, with a cell filled just where
`row % 4 == column % 4`. That's 2 million cells, and only four different rows. The rows have
`labels: :start(list)`, with each row's number as its label. The columns aren't steered.

**Right answer.** Four groups on each side, at 200,540.34 bits, in seconds. The table gives that in
0.4 s and 0.2 GB with no steering. So does the same start, in 0.5 s, if the rows are sorted by kind
or shuffled. README.md warns that groups "that really differ" are slow, but these rows are copies of
each other, and it gives 2.5 GB for such a start on 10 million rows.

**What it did.** It gave no answer. On a 24 GiB machine the program died with no message. Run again
alone, it passed 12 GB after 59 s, and I stopped it. With 80,000 rows, it takes 0.4 s and 0.14 GB.

With noisy rows it costs minutes instead. Take 100,000 rows by 1,000 columns, where a line's kind is
its number modulo 10, and each row fills a random 50 of its kind's 100 columns. The same start took
349 s, against 4 s with no steering, and 5 s when each row's kind was drawn at random.

### For the owner to decide
These are gaps that README.md or NOTES.md names, and that could hurt a user.

1. **Should a limit with a least size try harder?** Take full or empty blocks, with columns in two
   kinds of 20 and 15. Let 8 rows fill the first kind, 10 both, 24 the second and 9 neither. With
   `limit: 3, least_size: 10` for the rows, the groups have 31, 10 and 10 rows, at 677.05 bits, and
   identical rows are parted. Whole kinds in groups of 24, 10 and 17 meet both, at 521.54 bits. It's
   rare: 9 of 4,000 planted tables came out over 5% longer than their planted groups.
2. **Should kinds that just reach the least sizes on both sides be kept?** The shop of the ticket's
   case 6 has ten kinds, each of 500 customers and 100 products. With least sizes of 500 and 100, I
   got eight customer groups, two of them about 1,000 strong, at 246,361 bits. The ten kinds meet
   both sizes, at 236,285 bits.
3. **Should a new line join the group that gives the shortest `length()`?** README.md says that it
   joins the one that "describes it most briefly", but that's judged at the groups' present
   densities. Hold the columns in groups of 10, 30 and 30. Hold 10 rows that fill the first, and 1
   row that fills the second. A new row that fills the third joins the 10, at 358.68 bits, where
   joining the 1 gives 290.61. The steering ticket did ask for regrouping's way of choosing.
4. **Is a start with a label for each row too slow even in random order?** With 100,000 rows of 20
   kinds, each filling 90 of its kind's 100 columns, it took 145 s, against 10 s with no steering,
   for the same length.
