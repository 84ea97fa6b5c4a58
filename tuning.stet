// The numbers that steer the search, and what a change to each would spoil. They affect which
// answer is found and how soon, but never whether it obeys its steering. Each stands alone, even
// where two have the same value. splitting.stet's Reach table has those of each sort of contrast.

// How many times a contrast is refined. It only has to be near enough for regrouping to take over.
// With fewer, faint kinds in a sparse table are missed, and with more, every split takes longer.
internal const power_iterations = 16

// Prices take each block to have this many more filled cells, and as many more empty ones. With
// none, a pure block's price for an odd cell would be infinite. With more, small blocks look alike.
internal const added_cells = 0.5

// About the most merges that are listed at once. The pairs of 100,000 groups would fill any memory.
// With fewer, a round finds fewer merges that it can make together. merging.stet's claims and
// README.md give this number too.
internal const max_listed = 1_000_000

// About how many pairs are compared in each round of thinning out a start, so a side is thinned
// down to 500 groups. With more, a start with a label for each line is slower. With fewer, groups
// that could have been compared in full meet only their neighbors.
internal const pairs_per_round = 250_000

// If over this share of a held side's lines have no label, the other side is divided without the
// labels. If it's higher, a few labelled lines have to pay for the splits, and may not. If it's
// lower, good labels are passed over for a slower search.
internal const mostly_unlabelled_share = 0.5

// A new line is guessed to belong in another group if the odds of its resemblance there are over
// this many times as high. If it's lower, noise sets off second searches that gain nothing. If it's
// higher, lines stay in a group that's only somewhat like them.
internal const clear_odds_ratio = 1.5

// New lines are placed again if a held group has missed more than its size divided by this. If it's
// higher, a few strays cost a second search. If it's lower, more lines keep the wrong label.
// NOTES.md gives this number too.
internal const missed_lines_divisor = 4

// Each round of merging down makes the merges that are still needed, divided by this. If it's
// higher, there are more rounds, and each prices every pair. If it's lower, more merges are chosen
// by prices that earlier ones have changed.
internal const merges_per_round_divisor = 4

// Overlooking fullness forgives what two groups lose by it, divided by this. If it's higher, the
// rare products of different kinds are joined, which mixes their customers. If it's lower, how full
// a group is hardly counts, and answers get longer.
internal const overlooked_fullness_divisor = 2

// A group is filled up, instead of merged, if it's short by at most its least size divided by this.
// If it's higher, a kind that was found a few lines short is mixed with another. If it's lower,
// scraps are kept and filled with other kinds' lines. It has to be over 1.
internal const shortfall_divisor = 4

// A way of joining groups has to win by over the length of their cells divided by this. If it's
// higher, kinds that were kept apart on purpose are mixed to save a few bits. If it's lower, better
// ways of joining a noisy table's groups are turned down. NOTES.md gives this number too.
internal const joining_margin_divisor = 50

// About how many ways of joining are followed, counting each round's. With fewer, more answers are
// longer than the best way, as test/joined_kinds.stet measures. With more, small tables are slower.
internal const most_ways = 256

// Pricing those ways' merges may look at about this many blocks for each of the table's filled
// cells. With more, a table with many groups is slower, and with fewer, it tries fewer ways or
// none.
internal const blocks_per_cell = 16
