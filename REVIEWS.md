# Reviews

## 2027-01-08, of 87b6336
Two bugs were found. Neither loses, repeats or moves an entry.

### What was tried
- 200,000 random plans of up to 60 lines, with every action, many ties, 1 to 7 servers and 0 to 100% loss, and a fifth of them with random incidents too. A separate script checked each report's events, chain and entries, and, without incidents, its sittings' counts and skipped lines. None stalled or broke a rule.
- 40,000 runs without `cancel`, against the build from before the ticket. One differs: it loses a server, and used to stall.
- By hand: cancels among rivals, cuts, crashes and sittings; numbers at and past their limits; a byte-order mark, tabs and CR LF; and a plan that's a pipe, a link, a folder or missing.
- Large runs: day-long outages, a day at 99% loss, 100,000 approvals at one instant, a million translations, and 1,000 servers.

### Bugs
**1. A bid, or the recovery that a cancelled bid becomes, can vanish with no successor.** Run this plan with `--loss 0`:

    1 crash server 1 2
    1 crash server 2 2
    1 bid Luxembourg
    1 crash Luxembourg 2
    1.02 bid Brussels
    1.045 lose server 0
    1.021 cancel Brussels
    10 approve Brussels 1 French

Segment 0 should be sealed, and the entry should be in a segment 1 in Strasbourg. The ticket and README.md say that after a cancel the log goes on in a new segment. README.md also says that a segment gets a successor once a city sets out to close it, unless that city crashes. Brussels never crashes, no other bid wins, and a majority is back at 3 s.

Events has `1.021s  Brussels cancels its bid to follow segment 0`, but no link follows. The chain is just `segment 0  Strasbourg  open    position 0`, and the run exits 0. Without the last two lines, Brussels's bid vanishes in the same way. Both happen for 198 of seeds 1 to 200.

**2. Many crashes of a city that's many segments behind take minutes.** This plan has 345,599 lines:

    awk 'BEGIN {
      print "0 cut Brussels 86400"
      for (i = 1; i < 172800; i++)
        printf "%.1f sit %s\n%.1f crash Brussels 0.1\n", i/2, i%2 ? "Luxembourg" : "Strasbourg", i/2
    }' > plan.txt

It should take seconds. README.md gives about 8 for a million lines, and this plan takes 18 s without its crashes, or 16 s if they hit server 0 in place of Brussels.

It took 7 minutes, and exited 0. Its first quarter takes 20 s, and its first half 78 s. Random crashes show it too: `--crashes 100000 --moves 70000` takes 21 s with the one-line plan `0 cut Brussels 86400`, and 6 s with no cut.

### For the owner to decide
NOTES.md gives both of these as deliberate. The plans were run with `--loss 0`.

**A `cancel` can be skipped long before the bid wins.** Here the `cancel` at 10 s is skipped, though Brussels hasn't heard that it won or lost. Brussels takes the log at 91.103 s, and Strasbourg has to fetch it back, which is what the ticket set out to stop. Skipping it is what keeps a segment to one successor, as the open question in NOTES.md explains. But Events says only `line 6 of the plan is skipped`, just as it does when there's no bid left to worry about.

    1 sit Brussels
    1.02 crash server 0 90
    1.02 crash server 1 90
    1.02 crash server 2 90
    10 sit Strasbourg
    10 cancel Brussels

**A cancelled bid can still defeat another city's bid, even a later one.** Here Brussels makes the only bid that stands, yet the log stays in Strasbourg for 181 of seeds 1 to 200. If Luxembourg never bids, Brussels wins all 200. Brussels does no better if Luxembourg bids and doesn't cancel, so this fits one reading of "other cities' bids go on as before". But withdrawing one city doesn't clear the way for another.

    1 cut Strasbourg 5
    2 bid Luxembourg
    3 cancel Luxembourg
    4 bid Brussels

## 2027-01-08, of a1d5556
One new bug was found. It's a slow run, whose answer is right. The code hasn't changed since the review above, so its two bugs stand.

### What was tried
- 120,000 random plans whose lines all fall within 30 ms to 2 s, with 1 to 9 servers and 0 to 70% loss. A separate script read each run's `--packets`, and checked every acknowledgment, page and link against the report, that machines which are down send nothing, and each sitting's longest wait. It compared a tenth of them with `--brief`. None stalled or broke a rule.
- Plans of about a million lines: bids, cancels, sequencer crashes, approvals in reverse order, and the same approvals in all three cities. A million each of `--moves`, `--crashes` and `--partitions`. A server or an office that's a million entries behind, and 1,000 servers at 0 to 100% loss or with 499 of them behind.
- Bad and extreme options, output to a full disk, an 80 MB comment, odd spaces and line ends, and a plan that's cut short, doubled, replaced during the run, or the program's own report.

### Bugs
**1. A run takes minutes if a city with nothing to submit has to catch up on a long log.** Unlike bug 2 above, this needs no crashes. This plan has 950,401 lines:

    awk 'BEGIN {
      print "0.2 cut Luxembourg 86400"
      for (i = 0; i < 86400; i++) {
        print i, "sit", i%2 ? "Strasbourg" : "Brussels"
        for (k = 1; k <= 10; k++) print i, "approve Brussels", 10*i+k, "French"
      }
    }' > plan.txt

It should take seconds. README.md gives about 8 for a million lines. This plan takes 17 s without the cut, and 18 s if it keeps the cut and has one more line, `86400 approve Luxembourg 999999999 Polish`.

It took 7.5 minutes, and exited 0. With a quarter as many sittings and approvals over the same day it takes 20 s, and with half as many 91 s, or 52 s if Luxembourg crashes in place of the cut. With the cities swapped, the whole plan takes 190 s if Brussels is the one that's cut off, and 18 s if Strasbourg is.

### For the owner to decide
The plans were run with `--loss 0`.

**A city that has just come back bids for a segment that closed long ago, and gets nothing.** Here Events says `6.000s  Brussels bids to follow segment 0`, though that segment ended at 2.310 s. The log stays in Strasbourg for all of seeds 1 to 200. A bid during a cut goes the same way. It fits "one bid, never retried" if the finished recovery counts as a rival, but README.md says that a bid with no rival gets the log, and this is the only bid.

    1 crash Brussels 5
    2 crash sequencer
    6 bid Brussels

**Random translations can take the place of the plan's own.** They're numbered from document 1, whatever the plan uses, and approving the same one again adds nothing. With `--translations 1`, this plan logs one entry and not two, and Brussels's sitting goes from `1 approved, 1 logged there` to `0 approved, 0 logged there`. Nothing warns of it, and the ticket for plans says that the option adds random ones.

    0 sit Strasbourg
    5 sit Brussels
    6 approve Brussels 1 French

**A plan whose lines end in CR alone is read as one line.** If it starts with a comment, none of it runs, and the run exits 0 with an empty log. Without the comment it's refused. Such files are rare, and nothing says which line ends are allowed.

    printf '# week\r1 sit Brussels\r2 approve Brussels 1 French\r' > plan.txt
