# One Log, Several Homes

A parliament's log of approved translations moves between Strasbourg, Brussels and Luxembourg, while its readers see one unbroken sequence. This program has the rules that each node follows, and a command that runs them on a simulated network with rival moves, crashes and lost packets, at random or by a plan of your own.

## Running it
`stet build` writes the program to tmp/main.

    $ tmp/main --seed 5 --translations 6 --moves 1 --crashes 1 --partitions 0
    Events
      0.321s  Brussels bids to follow segment 0
      0.349s  Luxembourg bids to follow segment 0
      0.403s  segment 0 ends with 2 entries, and the next is in Brussels
      0.803s  the sequencer of segment 1 crashes
      1.150s  Strasbourg times out, and tries to recover segment 1
      1.199s  segment 1 ends with 3 entries, and the next is in Brussels

    Chain
      segment 0  Strasbourg  sealed  positions 0-1
      segment 1  Brussels    sealed  positions 2-4
      segment 2  Brussels    open    position 5

    Entries
      0  segment 0  Strasbourg  document 1 in French
      1  segment 0  Strasbourg  document 1 in German
      2  segment 1  Brussels    document 1 in Italian
      3  segment 1  Brussels    document 1 in Polish
      4  segment 1  Brussels    document 2 in French
      5  segment 2  Brussels    document 2 in German

    Every office has read the same 6 entries in 3 segments.

The same options always give the same run. `--servers` sets the size of each cluster, `--loss` the percentage of packets lost, and `--packets` prints all the traffic. `--brief` leaves out the events and the waits. `--help` has the defaults. The exit code is 2 for a bad option or plan, and 1 if the run stalls, which would be a bug. A million translations in 36,000 segments take about 10 seconds and 430 MB. Traffic grows with the square of `--servers`, since every peer answers a server that's catching up: 1,000 servers take about 3 seconds, and 2,000 about 20.

## Running a plan
`--plan FILE` runs your own calendar. Each line is a time and an action, and blank lines and those that start with `#` are skipped. A line may end with LF, CR LF or a lone CR. Lines happen in time order, and ties in file order. Times and durations are seconds from 0 to 86400, with three decimals at most. Cities and languages are spelled as the report prints them.

| Action | What happens |
|-|-|
| `approve CITY DOCUMENT LANGUAGE` | That office approves it, even while it's down. Documents run from 1 to 999999999 |
| `sit CITY` | A sitting begins, and lasts until the next one |
| `bid CITY` | The city bids once, as in a race |
| `cancel CITY` | Its bid to take the log from another city becomes a recovery |
| `crash sequencer` | The newest segment's sequencer stops |
| `crash server N DURATION` | One of the newest segment's servers is down for a while. They count from 0 |
| `lose server N` | One of them is lost for good |
| `crash CITY DURATION` | Its mover and its office go down |
| `cut CITY DURATION` | It's cut off |

    $ cat week.txt
    # One week, two cities.
    0 sit Strasbourg
    0.5 approve Strasbourg 12 French
    2 sit Brussels
    2 approve Brussels 12 German
    3 crash Luxembourg 0.5
    3.25 bid Luxembourg
    4 approve Luxembourg 7 Polish
    $ tmp/main --plan week.txt --loss 0
    Events
      2.000s  Brussels bids to follow segment 0
      2.047s  segment 0 ends with 2 entries, and the next is in Brussels
      3.000s  Luxembourg's mover crashes, and is down for 500ms
      3.250s  line 7 of the plan is skipped

    Chain
      segment 0  Strasbourg  sealed  positions 0-1
      segment 1  Brussels    open    position 2

    Entries
      0  segment 0  Strasbourg  document 12 in French
      1  segment 0  Strasbourg  document 12 in German
      2  segment 1  Brussels    document 7 in Polish

    Sittings
      Strasbourg from 0.000s: 1 approved, 1 logged there, longest wait 0.009s
      Brussels from 2.000s: 2 approved, 1 logged there, longest wait 0.036s

    Every office has read the same 3 entries in 2 segments.

A city bids for the segment that its office is reading. If that has already closed, as it may have while the city was down or cut off, the bid loses, even with no other bidder. Use `sit` for a city that must get the log.

The sitting city bids until it has the log, and again whenever the log is taken away. It doesn't bid while it's down, or while its office is reading a segment in that city. A bid that's under way when its sitting ends may still win.

`cancel` calls off such a bid, or one that a `bid` line or a random incident made, and Events says `Brussels cancels its bid to follow segment 0`. The log goes on in a new segment where it already is, unless another bid wins. The recovery keeps the bid's rank among its rivals, so it can beat another city's bid, even a later one. A city that's still sitting bids again. The line is skipped if the city is down or has no such bid under way. It's also skipped once the city has asked that segment's servers to accept it as the next home (step 3 below), since that link may already be final.

A translation counts in the sitting in which any city first approved it, if one had begun. It's "logged there" if its segment is in the sitting's city. Its wait runs from that approval until the office that gave it has read it in the log.

A crash, loss or bid on a machine that's down is skipped, and so is a loss that would leave no majority. A plan with a bad line runs nothing, and the error names the first one.

With a plan, `--translations`, `--moves`, `--crashes` and `--partitions` default to 0. If you give them, the random ones are spread over their usual period or the plan's, whichever is longer. The plan's lasts until its last line and its last outage are over. Random translations pass over any document and language that an `approve` line names, whenever that line is due. A quiet simulated day takes 2 to 3 seconds, and a plan of a million lines about 8 seconds and 400 MB.

## How it works
A segment's **sequencer** orders translations, and acknowledges each once a majority of the segment's **servers** holds it. It has no disk, and never restarts.

To take the log, or to replace a silent sequencer, a city's **mover** does three things.
1. It seals the segment at a majority of its servers, so that nothing new can reach a majority.
2. It takes the longest copy among them as the segment's end.
3. It asks the servers to accept a link, which names that end and the next home. A server first fetches any entries that it lacks. The seal doubles as Paxos's first phase, so a mover that finds a vote for a rival's link carries that link through in place of its own.

A server turns a mover down if it has promised a later attempt. That mover gives way, and starts a recovery if no link follows.

Each city's **office** reads a segment to its end before it follows the link. So it knows whether a translation that was never acknowledged got in, and sends it to the next segment only if it didn't.

| In src/ | What it has |
|-|-|
| protocol | The messages |
| server, sequencer, mover, office | Each node's rules |
| segment, parliament | The nodes together. The main claims are below `Parliament` |
| history, proofs/ | The laws that the proofs rest on |
| network, outages, simulation | The simulated world |
| plan, sittings | Reading a plan, and the record of each sitting |
| report, main | The command |

## What's proved
These hold of the node code that the command runs, for any number of servers and segments, whenever nodes crash or start moves, and however packets are lost, delayed, repeated or handed to the wrong node of their segment.
- An acknowledged translation is in the log at the position that was acknowledged, and stays there.
- No translation has two positions, and the log has none that wasn't approved.
- Each segment starts exactly where the one before it ends.
- A segment acknowledges nothing beyond its recorded end, before or after that end is recorded.
- Every link that's announced for a segment is the same one, and no office follows any other.
- The next segment is in the same city, or in one that bid to follow that segment. So recoveries alone never move the log.
- A bid that the events report as cancelled never moves the log. The city has to bid again to get it.
- No node bids, cancels or approves by itself. Only the simulator has it do so.
- A bid for a sitting comes only from the city that's sitting, and not while its office is reading a segment in that city. No city bids while it's down.
- What each office has read is the start of that one log, with nothing skipped, and it only grows.
- An office submits the earliest of its approvals that it hasn't yet read in the log, and no other. It drops none.
- Whichever minority of a segment's servers is lost, one that's left has all of that segment's part of the log on disk.
- A server or a mover that crashes keeps its disk and nothing else. A sequencer that has stopped never runs again.
- A server or a mover that hears a link records it. A server that has the link and the entries answers a reader with the rest of the entries, and then with the link. An office takes both when they reach it.

Every run checks the following before it ends. It's proved that a run exits with 0 only if they all hold, and with 1 if it stalls. That runs don't stall is only tested.
- Every office has adopted every link and read the whole log, and that log has every translation that an office approved.
- If the plan has sittings, the open segment is in the city of the last one.
- The open segment has a running sequencer, a majority of its servers survives, none of the survivors is sealed, and no city is partway through closing it.

It's also proved that once the events say that a city has set out to close a segment, that segment gets a successor before the run exits with 0, unless they say that the city then crashed.

The proofs take it that nodes follow these rules, that the network forges nothing, and that a step's writes reach the disk before its message leaves. A server that loses its disk never comes back. A segment's machines start once, blank, when the link to it is first announced.

The proofs don't show that the simulator does what your plan and options say, or that it's right about which machines are down or lost. Nor do they cover the printed text.

## What's only tested
- Progress: once the trouble stops, every approved translation gets in, whatever was cancelled, and every office reaches the last segment and reads it all, even without a minority of each segment's servers. A run that always stalled would satisfy the proofs.
- That a bid for an open segment gets the log if it has no rival, that one which a server turned down isn't retried, and how long each city waits before it starts a recovery.
- That a sitting city does bid, and keeps on until it has the log.
- That the recovery which a cancelled bid becomes does finish, and that other cities' bids go on.
- Reading a plan, whichever line ends it has, that each of its lines happens on time, and which are skipped. That includes handing each `approve` to the office that it names.
- That apart from `bid` lines and random incidents, only the sitting city bids, and that only a `cancel` line cancels a bid.
- That the simulator has the translations and the trouble that the options ask for and no others, and when it calls a run stalled.
- That `--translations N` adds exactly N entries to those that the plan approves.
- That a city which is many segments behind doesn't slow a run much, whether it's cut off, down or crashing. slow/whole_day.sh tries a whole day's catch-up, and has to be run by hand.
- That the faults which it reports really happen, for as long as it says. A machine that's down hears and sends nothing, a crash reaches the node that it names, and nothing that's sent during a cut-off gets into or out of that city.
- The options and the printed report, including that its events, chain and entries agree with each other, and each sitting's counts and waits.

Indexes and arithmetic are checked at run time. The tests also stage particular races by hand, and audit the rules from outside on hostile and simulated networks, down to what each server's copy holds. They do so under generated plans too.
