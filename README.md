# One Log, Several Homes

A parliament sits in Strasbourg, Brussels and Luxembourg, and wants its log of approved translations kept near the translators. So the log moves from city to city, while its readers see one unbroken sequence.

This program has the rules that each machine follows to make that safe, and a command that runs them on a simulated network. You can use it to see what becomes of the log when cities compete for it, machines crash and packets are lost, either at random or by a plan of your own.

## How it works
The log is a **chain** of **segments**. Only the newest segment is open to new entries. Each earlier one ends with a **link**, which says how many entries it has and which city is the next segment's **home**. The first segment is in Strasbourg.

There are four kinds of **node**. Each segment has its own servers and sequencer in its home city, and each city has an office and a mover.
- A **server** keeps a copy of its segment on disk.
- The **sequencer** puts translations in order, and acknowledges each once a majority of the servers holds it. It has no disk, and never restarts.
- An **office** submits the translations that its city approves, and reads the log. It reads a segment to its end before it follows the link. So it knows whether a translation that was never acknowledged got in, and sends it to the next segment only if it didn't.
- A **mover** closes a segment on its city's behalf, so that the log goes on in a new one.

A city that wants the log makes a **bid**. "Brussels bids to follow segment 0" means that Brussels is trying to close segment 0 and be the home of segment 1. A city that stops hearing the sequencer's heartbeats starts a **recovery**, which closes the segment too, but asks to keep the log where it is. Either way, its mover takes three steps.
1. It **seals** the segment at a majority of its servers, so that nothing new can reach a majority.
2. It takes the longest copy among them as the segment's end.
3. It proposes a link to the servers, and the link is final once a majority accepts it. A server first fetches any entries that it lacks.

Several movers may try at once. The seal doubles as the first phase of the Paxos consensus algorithm, so a mover that finds a vote for a rival's link carries that link through in place of its own. A server turns a mover down if it has promised a later attempt. That mover gives way, and starts a recovery if no link follows.

## Running it
`stet build` writes the program to tmp/main. This run has six translations, one race in which two cities bid for the log, and one crash.

    $ tmp/main --seed 5 --translations 6 --moves 1 --crashes 1 --partitions 0
    Events
      0.321s  Brussels bids to follow segment 0
      0.349s  Luxembourg bids to follow segment 0
      0.403s  segment 0 ends with 2 entries, and the next is in Brussels
      0.803s  the sequencer of segment 1 crashes
      1.150s  Strasbourg times out, and tries to recover segment 1
      1.199s  segment 1 ends with 3 entries, and the next is in Brussels

    Chain
      segment 0  Strasbourg  sealed  positions 0-1
      segment 1  Brussels    sealed  positions 2-4
      segment 2  Brussels    open    position 5

    Entries
      0  segment 0  Strasbourg  document 1 in French
      1  segment 0  Strasbourg  document 1 in German
      2  segment 1  Brussels    document 1 in Italian
      3  segment 1  Brussels    document 1 in Polish
      4  segment 1  Brussels    document 2 in French
      5  segment 2  Brussels    document 2 in German

    Every office has read the same 6 entries in 3 segments.

The same options always give the same run. The random races, crashes and cut-offs are called **incidents**.

| Option | What it does | Default |
|-|-|-|
| `--seed N` | It picks the run. | 1 |
| `--translations N` | This many translations are approved, in random cities. | 24 |
| `--moves N` | Two cities race for the log this many times. | 2 |
| `--crashes N` | A sequencer, a server or a city crashes this many times. | 3 |
| `--partitions N` | A city is cut off from the others this many times. | 1 |
| `--servers N` | Each segment has this many servers. | 3 |
| `--loss N` | This percentage of packets is lost. | 5 |
| `--plan FILE` | The run follows your plan, as described below. | |
| `--packets` | Every packet is printed as it's sent. | |
| `--brief` | The report leaves out the events, and a plan's waiting times. | |

The exit code is 0 once every office has read the whole log, and 2 for a bad option or plan. It's 1 if the run **stalls**, or stops making progress, which would be a bug.

## Running a plan
A plan is your own calendar, in which each line is a time and an action. In this one, the parliament holds a **sitting** in Strasbourg and then one in Brussels, and the log follows it.

    $ cat > week.txt <<'END'
    # One week, two cities.
    0 sit Strasbourg
    0.5 approve Strasbourg 12 French
    2 sit Brussels
    2 approve Brussels 12 German
    3 crash Luxembourg 0.5
    3.25 bid Luxembourg
    4 approve Luxembourg 7 Polish
    END
    $ tmp/main --plan week.txt --loss 0
    Events
      2.000s  Brussels bids to follow segment 0
      2.047s  segment 0 ends with 2 entries, and the next is in Brussels
      3.000s  Luxembourg's mover crashes, and is down for 500ms
      3.250s  line 7 of the plan is skipped

    Chain
      segment 0  Strasbourg  sealed  positions 0-1
      segment 1  Brussels    open    position 2

    Entries
      0  segment 0  Strasbourg  document 12 in French
      1  segment 0  Strasbourg  document 12 in German
      2  segment 1  Brussels    document 7 in Polish

    Sittings
      Strasbourg from 0.000s: 1 approved, 1 logged there, longest wait 0.009s
      Brussels from 2.000s: 2 approved, 1 logged there, longest wait 0.036s

    Every office has read the same 3 entries in 2 segments.

| Action | What happens |
|-|-|
| `approve CITY DOCUMENT LANGUAGE` | The city's office approves the translation, even while it's down. |
| `sit CITY` | A sitting begins, and lasts until the next one. |
| `bid CITY` | The city bids once, as in a race. |
| `cancel CITY` | The city's bid to take the log from another city becomes a recovery. |
| `crash sequencer` | The newest segment's sequencer stops. |
| `crash server N DURATION` | One of the newest segment's servers is down for a while. They count from 0. |
| `lose server N` | One of those servers is lost for good. |
| `crash CITY DURATION` | The city's mover and its office are down for a while. |
| `cut CITY DURATION` | The city is cut off from the others for a while. |

A crash, loss, bid or cancel on a machine that's down is skipped, and so is a loss that would leave no majority.

### Writing the lines
Lines happen in time order, and ties in file order. Times and durations are seconds from 0 to 86400, with three decimals at most. Documents run from 1 to 999999999, and the languages are French, German, Italian and Polish. Cities and languages are spelled as the report prints them.

Blank lines and those that start with `#` are ignored. A line may end with LF, CR LF or a lone CR. A plan with a bad line runs nothing, and the error names the first one.

### Sittings and bids
The sitting city bids until it has the log, and again whenever the log is taken away. It doesn't bid while it's down, or while its office is reading a segment in that city. A bid that's under way when its sitting ends may still win.

A city bids for the segment that its office is reading. If that has already closed, as it may have while the city was down or cut off, the bid loses, even with no other bidder. So use `sit`, and not `bid`, for a city that must get the log.

In the report, a translation counts in the sitting in which any city first approved it, if one had begun. It's "logged there" if its segment is in the sitting's city. Its wait runs from that approval until the office that gave it has read it in the log.

### Cancelling a bid
`cancel` calls off a bid that's under way, whether a sitting, a `bid` line or an incident made it. Events then says `Brussels cancels its bid to follow segment 0`. The log goes on in a new segment where it already is, unless another bid wins. The recovery keeps the bid's rank among its rivals, so it can beat another city's bid, even a later one. A city that's still sitting bids again.

The line is skipped if the city has no bid under way to take the log from another city. It's also skipped once the city has proposed itself as that segment's successor (step 3 above), since that link may already be final.

### Adding random translations and incidents
With a plan, `--translations`, `--moves`, `--crashes` and `--partitions` default to 0. If you give them, the random ones are spread over their usual period or the plan's, whichever is longer. The plan's period lasts until its last line and its last outage are over. Random translations pass over any document and language that an `approve` line names, whenever that line is due.

## Speed and limits
- A million translations in 36,000 segments take about 10 seconds and 430 MB.
- A quiet simulated day takes 2 to 3 seconds, and a plan of a million lines takes about 8 seconds and 400 MB.
- Traffic grows with the square of `--servers`, since every peer answers a server that's catching up. A run with 1,000 servers takes about 3 seconds, and one with 2,000 takes about 20.
- An absurdly large `--servers` runs out of memory, and exits with 102.
- A run is slow if a city that's far behind within one huge segment keeps crashing just after it asks to read, since the servers send it all that it lacks each time. A day of ten approvals a second, with a 1.999-second crash 1 ms after each even second, takes 25 seconds against 7 without the crashes.

## What's proved
These are the main promises.
- **An acknowledged translation keeps one position for good.** It's in the log at the position that was acknowledged, and stays there. No translation has two positions.
- **Segments have no gaps or overlaps.** Each starts exactly where the one before it ends.
- **A segment acknowledges nothing beyond its recorded end,** before or after that end is recorded.
- **Rival moves never produce two successors.** Every link that's announced for a segment is the same one, and no office follows any other.
- **All readers see one sequence.** What each office has read is the start of that one log, with nothing skipped, and it only grows.
- **Losing a minority of a segment's servers loses no entry.** One that's left has all of that segment's part of the log on disk.

They hold of the node code that the command runs, for any number of servers and segments, whenever nodes crash or start moves, and however packets are lost, delayed, repeated or handed to the wrong node of their segment. So do the smaller promises below.

### Where the log goes
- The next segment is in the same city, or in one that bid to follow that segment. So recoveries alone never move the log.
- A bid that the events report as cancelled never moves the log. The city has to bid again to get it.
- A bid for a sitting comes only from the city that's sitting, and not while its office is reading a segment in that city. No city bids while it's down.

### What each node does
- No node bids, cancels or approves by itself. Only the simulator has it do so, and the log has no translation that wasn't approved.
- An office submits the earliest of its approvals that it hasn't yet read in the log, and no other. It drops none.
- A server or a mover that crashes keeps its disk and nothing else. A sequencer that has stopped never runs again.
- A server or a mover that hears a link records it. A server that has the link and the entries answers a reader with the rest of the entries, and then with the link. An office takes both when they reach it.

### How a run ends
Every run checks the following before it ends. It's proved that a run exits with 0 only if they all hold, and with 1 if it stalls. That runs don't stall is only tested.
- Every office has adopted every link and read the whole log, and that log has every translation that an office approved.
- If the plan has sittings, the open segment is in the city of the last one.
- The open segment has a running sequencer, a majority of its servers survives, none of the survivors is sealed, and no city is partway through closing it.

It's also proved that once the events say that a city has set out to close a segment, that segment gets a successor before the run exits with 0, unless they say that the city then crashed.

### What the proofs leave out
The proofs take it that nodes follow these rules, that the network forges nothing, and that a step's writes reach the disk before its message leaves. A server that loses its disk never comes back. A segment's machines start once, blank, when the link to it is first announced.

The proofs don't show that the simulator does what your plan and options say, or that it's right about which machines are down or lost. Nor do they cover the printed text.

## What's only tested
**Progress is tested, and not proved.** A run that always stalled would satisfy the proofs. The tests check these things:
- Once the trouble stops, every approved translation gets in, whatever was cancelled. Every office reaches the last segment and reads it all, even without a minority of each segment's servers.
- A bid for an open segment gets the log if it has no rival, and one that a server turned down isn't retried. Each city waits its own time before it starts a recovery.
- A sitting city does bid, and keeps on until it has the log.
- The recovery that a cancelled bid becomes does finish, and other cities' bids go on.

**That the simulator does what you ask and reports it truly is also only tested.**
- A plan is read correctly, whichever line ends it has. Each line happens on time or is rightly skipped, and each `approve` reaches the office that it names.
- Apart from `bid` lines and incidents, only the sitting city bids. Only a `cancel` line cancels a bid.
- A run has the translations and the trouble that the options ask for, and no others. `--translations N` adds exactly N entries to those that the plan approves.
- The faults that a run reports really happen, for as long as it says. A machine that's down hears and sends nothing, a crash reaches the node that it names, and nothing that's sent during a cut-off gets into or out of that city.
- A run is called stalled at the right time.
- The options are read correctly. The report's events, chain and entries agree with each other, and each sitting's counts and waits are right.

**Speed is only tested too.** The scripts test/speed_*.sh check that a city which is many segments behind doesn't slow a run much, whether it's cut off, down or crashing.

Indexes and arithmetic are checked at run time. The tests also stage particular races by hand, and audit the rules from outside on hostile and simulated networks, down to what each server's copy holds. They do so under generated plans too.

## Working on it
A change has to pass `stet prove --thorough`, and then `stet test --thorough --scripts`. slow/speed_whole_day.sh times a whole day's catch-up, and has to be run by hand. NOTES.md has the rules that must always hold, and the finer rules that this page leaves out.

| In src/ | What it has |
|-|-|
| protocol | The messages |
| server, sequencer, mover, office | Each node's rules |
| segment, parliament | The nodes together. The main claims are below `Parliament` |
| history, proofs/ | The laws that the proofs rest on |
| simulation, simulation/ | The simulator, with a part for each job. The claims about a whole run are on `run` |
| network, outages, downtimes | What happens to packets, and what's down |
| shortcuts | What the simulator keeps only for speed |
| settings, plan | What a run is asked to do |
| events, sittings | What a run records |
| report, main | The command |
| command/ | Tests of the whole command, with a file for each topic |
| audit, run_audit, any_plan, samples | The tests' own audits, their generated plans and their sample values |
