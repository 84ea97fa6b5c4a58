# Reviews

## 2027-01-08, at d0cf477
Tried through a caller that isn't committed:
- 48,000 random steerings of small tables, with empty sides and extreme labels and limits. None
  panicked. Every answer met its limits and least sizes, had the length that README.md's formulas
  give, and was the same answer wherever one is promised.
- Surprises on 300 steered tables, against exact fractions. All matched.
- Tables built from a known answer, with many ties: equal blocks, their complements, bands,
  triangles, and shops of up to 50,000 customers. Least sizes ran from 2 to the whole side.
- Placing new rows and columns with 0.2% to 100% of them labelled, and starts with a label for each
  row, in several orders of the rows.

### Bug: a start with a label for each row can use up all memory
**Input.** A table of 100,000 rows by 80 columns, with a cell filled just where
`row % 4 == column % 4`. That's 2 million cells, and only four different rows. The rows have
`labels: :start(list)`, with each row's number as its label. The columns aren't steered.

**Right answer.** Four groups on each side, at 200,540.34 bits, in seconds. The table gives that in
0.4 s and 0.2 GB with no steering. So does the same start, in 0.5 s, if the rows are sorted by kind
or shuffled. README.md warns that groups "that really differ" are slow, but these rows are copies of
each other, and it gives 2.5 GB for such a start on 10 million rows.

**What it did.** It gave no answer. On a 24 GiB machine the program died with no message. Run again
alone, it passed 12 GB after 59 s, and I stopped it. With 80,000 rows, it takes 0.4 s and 0.14 GB.

With noisy rows it costs minutes instead. Take 100,000 rows by 1,000 columns, where a line's kind is
its number modulo 10, and each row fills a random 50 of its kind's 100 columns. The same start took
349 s, against 4 s with no steering, and 5 s when each row's kind was drawn at random.

### For the owner to decide
These are gaps that README.md or NOTES.md names, and that could hurt a user.

1. **Should a limit with a least size try harder?** Take full or empty blocks, with columns in two
   kinds of 20 and 15. Let 8 rows fill the first kind, 10 both, 24 the second and 9 neither. With
   `limit: 3, least_size: 10` for the rows, the groups have 31, 10 and 10 rows, at 677.05 bits, and
   identical rows are parted. Whole kinds in groups of 24, 10 and 17 meet both, at 521.54 bits. It's
   rare: 9 of 4,000 planted tables came out over 5% longer than their planted groups.
2. **Should kinds that just reach the least sizes on both sides be kept?** The shop of the ticket's
   case 6 has ten kinds, each of 500 customers and 100 products. With least sizes of 500 and 100, I
   got eight customer groups, two of them about 1,000 strong, at 246,361 bits. The ten kinds meet
   both sizes, at 236,285 bits.
3. **Should a new line join the group that gives the shortest `length()`?** README.md says that it
   joins the one that "describes it most briefly", but that's judged at the groups' present
   densities. Hold the columns in groups of 10, 30 and 30. Hold 10 rows that fill the first, and 1
   row that fills the second. A new row that fills the third joins the 10, at 358.68 bits, where
   joining the 1 gives 290.61. The steering ticket did ask for regrouping's way of choosing.
4. **Is a start with a label for each row too slow even in random order?** With 100,000 rows of 20
   kinds, each filling 90 of its kind's 100 columns, it took 145 s, against 10 s with no steering,
   for the same length.

## 2027-01-08, at 91aa6ad
A second review of the same code, through a caller that isn't committed. I tried:
- 3,000 planted tables with no steering, each also turned on its side, and with filled and empty
  swapped. In all but 12, the three answers were within 5% of the shortest one known.
- 8,000 planted tables with labels of different sorts on the two sides, such as held rows with a
  start for the columns. None panicked. 245 came out over 5% longer than both their planted groups
  and the unsteered answer, and each of those had a held side with unlabelled lines.
- README.md's way of placing new customers, with new products in the same call. Over 99% of the new
  customers joined their own kind.
- Limits alone on 3,000 tables of full or empty blocks, against every way of joining their kinds.
- Times for 20 shapes of up to 2 million cells, such as trees, survey answers, date ranges and
  nearly full tables, and for 21 large steerings. None took over a minute, or 250 MB.
- A small full block in noise, which README.md says can be missed. With up to 100 stray cells in a
  row, one of 16 by 16 was always found, and one of 12 by 12 was missed only at 100.

### Bug: new lines get the label of a group that they share nothing with
**Input.** A 40 by 40 table, with a cell filled just where `row / 10 == column / 10`, so four full
blocks. The rows are held. Rows 0 to 9 have label 0, rows 10 to 19 have label 1, row 20 has label 2
and row 30 has label 3. The other 18 rows are new, with no label. The columns aren't steered.

**Right answer.** Rows 21 to 29 get label 2 and rows 31 to 39 get label 3, in 4 by 4 groups at
307.11 bits. Each new row is an exact copy of a labelled one, and README.md says that it joins the
group that "describes it most briefly". The package gives this answer if the four column groups are
held too, and even if it's told less, with labels on just rows 0, 10, 20 and 30.

**What it did.** Rows 31 to 39 got label 2, though they have no column in common with row 20, and
row 30 was left alone. Columns 20 to 39 came back as one group, at 637.22 bits in all. There's no
error, and `surprises` is empty. With 100 rows of each kind, 99 are mislabelled, at 4,820.56 bits
against 1,090.02.

It happens on noisy tables too, and with more labels. These are on the shop of the ticket's case 6,
with its rows held by kind, and gave much the same for each of five seeds:

| Labelled customers | Columns | New customers in the wrong kind |
|-|-|-|
| 10 each of kinds 0 and 1, and all of the other kinds | Not steered | About 490 of 980 |
| The same | Held by kind | At most 4 |
| 50 of each kind | A start with five labels, `column % 10 / 2` | About 2,250 of 4,500 |
| The same | Not steered | At most 13 |

So a start that's right but coarse, such as a shop's own departments, mislabels half of the new
customers. For a small case of that, take 300 rows by 30 columns, filled where
`row / 100 == column / 10`. Hold rows 0, 100 and 200 with a label each, and start the columns as the
first 20 and the last 10. Rows 101 to 199 got row 0's label, at 4,391.36 bits. Without the start,
all are right, at 646.18 bits.

### For the owner to decide
1. **Should limits alone try harder?** README.md and NOTES.md allow a "slightly longer" description
   under limits on both sides, but it can be 58% longer. Take full or empty blocks, with column
   kinds a, b, c and d of 20, 10, 20 and 30. Let 10 rows fill b and c, 100 fill c and d, 30 fill
   all, and 10 fill a. Limits of 3 and 3 join a with c, and the first rows with the 30, at 2,266.48
   bits. Joining a with b, and the two kinds of 10 rows, gives 1,435.51 and keeps as many kinds
   apart. Of 575 tables with too many kinds on both sides, 63 were over 5% longer than the best way
   of joining kinds. With too many on one side, 19 of 1,184 were, by up to 39%.

## Since those reviews
The ticket "Five faults in steering" had both bugs fixed, and settled all five questions.
