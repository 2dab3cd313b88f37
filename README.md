# coreplan

coreplan plans the wiring of railway signaling circuits through trackside cables. You give it a design,
which lists the cabinets, the existing cables, the circuits and the company's rules. It finds a path for
each new circuit, proposes new cables where it has to, and prints a cable order and a schedule for every
cabinet.

- A **core** is one numbered wire inside a cable. It has its own terminal in the cabinet at each end, and
  a circuit crosses a cabinet by a jumper from one terminal to another.
- A **stretch** is a way between two cabinets along which new cable may be laid.
- A **schedule** is the table that a wirer works from. It says what's on each of a cabinet's terminals.

## Running it

This design is [examples/small.txt](examples/small.txt). Circuit S1 has to reach LOC2, but the only cable
stops at LOC1.

    spares 20%
    kind signal
    size 4C 4 cores 12.1 ohm/km

    cabinet RELAY 12 terminals
    cabinet LOC1 12 terminals
    cabinet LOC2 12 terminals
    cable C1 4C 450 m RELAY:1-4 LOC1:1-4
    stretch LOC1 LOC2 300 m

    circuit S1 signal RELAY LOC2 2 wires 30 ohm

Build the program, and run it on the design:

    stet build
    tmp/main examples/small.txt

It prints this report:

    CABLE ORDER
    Cable  Size  From  To    Length
    N1     4C    LOC1  LOC2   300 m

    Size  Cables  Total
    4C         1  300 m

    CIRCUITS
    Circuit  Status  Kind    Wires  Resistance       Limit  Path
    S1       new     signal      2  18.150 ohm  30.000 ohm  RELAY (C1) LOC1 (N1) LOC2

    CABLES
    Cable  Size  From   To    Length  Status    Cores  Spare  Required
    C1     4C    RELAY  LOC1   450 m  existing      4      2         1
    N1     4C    LOC1   LOC2   300 m  new           4      2         1

    CABINET RELAY: 8 of 12 terminals free
    Terminal  Core  Far end  Circuit  Wire  Link       Work
           1  C1:1  LOC1:1   S1       1     equipment  connect
           2  C1:2  LOC1:2   S1       2     equipment  connect
           3  C1:3  LOC1:3   (spare)
           4  C1:4  LOC1:4   (spare)

    CABINET LOC1: 4 of 12 terminals free
    Terminal  Core  Far end  Circuit  Wire  Link         Work
           1  C1:1  RELAY:1  S1       1     jumper to 5  connect
           2  C1:2  RELAY:2  S1       2     jumper to 6  connect
           3  C1:3  RELAY:3  (spare)
           4  C1:4  RELAY:4  (spare)
           5  N1:1  LOC2:1   S1       1     jumper to 1  terminate, connect
           6  N1:2  LOC2:2   S1       2     jumper to 2  terminate, connect
           7  N1:3  LOC2:3   (spare)                     terminate
           8  N1:4  LOC2:4   (spare)                     terminate

    CABINET LOC2: 8 of 12 terminals free
    Terminal  Core  Far end  Circuit  Wire  Link       Work
           1  N1:1  LOC1:5   S1       1     equipment  terminate, connect
           2  N1:2  LOC1:6   S1       2     equipment  terminate, connect
           3  N1:3  LOC1:7   (spare)                   terminate
           4  N1:4  LOC1:8   (spare)                   terminate

Under Work, `terminate` marks a new cable's core, and `connect` marks a new circuit's link. If there are
circuits that weren't routed, or warnings, the report begins with them.

The program changes no file. When you accept a plan, add it to the design, so that later runs treat it as
existing. Until then, an edit to the design may give new circuits different cores.
`tmp/main --additions examples/small.txt` prints the lines to add, after a blank one:

    cable N1 4C 300 m LOC1:5-8 LOC2:1-4
    wire S1 1 C1:1 N1:1
    wire S1 2 C1:2 N1:2

You can append them to your own design with `>>`. **`--additions` prints no warnings, so read the report
first.**

| Exit code | Meaning |
|-|-|
| 0 | Every circuit is wired. |
| 1 | Some weren't routed. Each is named with a reason, and the plan for the rest is printed. |
| 2 | The command line or the design can't be read, or the existing wiring breaks a safety rule. |
| 3 | The output couldn't be written. |
| 141 | The output was piped to a program that stopped reading, such as `head`. |

## The design file

Each line has one statement, `#` starts a comment, and a name has to be declared before it's used.
[examples/junction.txt](examples/junction.txt) is a fuller design.

| Statement | Meaning |
|-|-|
| `spares 20% min 2` | Each cable keeps 20% of its cores spare, rounded up, and at least 2. This line is required, but `min` is optional. |
| `kind signal` | This declares a kind of circuit. Add `twisted` if it needs paired cable, and `alone` if each circuit needs a cable to itself. |
| `share signal points` | Any two of these kinds may share a cable. Otherwise a kind only shares with itself. |
| `size 12C 12 cores 12.1 ohm/km` | This is a standard size, with the resistance of one core. For twisted pairs, write `5 pairs`. Add `obsolete` if it can't be ordered. |
| `cabinet RR 60 terminals` | This declares a cabinet. |
| `reserved RR 1-4,9` | These terminals belong to other equipment. |
| `stretch RR LOC1 450 m` | New cable of this length may be laid here. It may also go beside any existing cable. |
| `cable C1 12C 450 m RR:11-22 LOC1:1-12` | This is an existing cable, with its cores' terminals at each end. |
| `faulty C1 3,7` | These cores can't be used, and aren't spares. |
| `circuit S1 signal RR LOC2 2 wires 30 ohm` | This declares a circuit. Wires 1 and 2 are a pair, then 3 and 4. The limit is on its worst loop, out on one wire and back on another, or with `1 wire` on that wire alone. |
| `wire S1 1 C1:1 C2:1` | These are the existing cores of wire 1, from the circuit's first cabinet. List all of a circuit's wires, or none to have it routed. |
| `slack 5% plus 6 m` | New cables are ordered with this much [slack](#slack), from 0% to 100%. `plus` is optional. |
| `tap S1 LOC1 20 ohm` | The circuit has a [tap](#taps) in this cabinet, which can't be one of its ends. The limit is optional. |
| `tapped S1 LOC1` | That tap, whose line has to come first, is already connected. With `old` at the end, it's on the old wires instead, and needs no `tap` line. |
| `old S1 1 C1:1 C2:1` | This wire is still connected, but is [to be taken out](#moving-a-live-circuit). List all of a circuit's old wires or none, numbered apart from its `wire` lines. |

A circuit can't be named `(spare)`, `(faulty)`, `(unpaired)` or `(reserved)`, in any mix of capitals,
since those are the schedules' labels.

### Slack

A cable that's cut to the surveyed length won't reach the terminals. `slack 5% plus 6 m` adds 5% of the
stretch, rounded up to a whole metre, and then 6 m, so 450 m becomes 479 m. That's the length which is
printed, and which counts toward resistance and the choice of route.

Only a new cable on a listed `stretch` gets slack. The design is refused if it has a second `slack` line,
or a stretch that would come to over 999999 m.

### Taps

A tap has every wire of a circuit also feed equipment in a cabinet between its ends. Its limit applies
from the circuit's first cabinet to the tap, and defaults to the circuit's own, which still applies from
end to end.

A new route passes its taps in their listed order, and never visits a cabinet twice. A circuit gets all
of its taps, or isn't routed. If it already has `wire` lines, it's tapped where they lie, in any order,
and the design is refused if a wire misses the cabinet or the tap is over its limit.

A tap takes no extra terminal. It's on the one where each wire first arrives in the cabinet, whose Link
reads like `equipment, jumper to 5`. Work says `tap` until the design has the `tapped` line, which
`--additions` prints. A table of TAPS gives each one's resistance.

### Moving a live circuit

To have a circuit routed again, as when one of its cores fails:

1. Change `wire` to `old` on all of its lines, add `old` to any `tapped` lines that it has, and list any
   failed core as `faulty`.
2. Run the program, and add the plan to the design. The circuit is routed as any new one is, in its listed
   place, and then has both `old` and `wire` lines.
3. Wire and test the new route, change over, and take out what the schedules say to `disconnect`.
4. **Delete the `old` lines only once those wires are out,** and their old `tapped` lines with them. The
   program only knows of wiring that the design lists, and will give their cores to other circuits.

Until then, old wires count as live. Their cores aren't spares, and they keep incompatible circuits out of
their cables. The circuit's own new wires may go there, even if its kind is `alone`. Old wires show only
in the schedules, as `old 1`, `old 2` and so on. If the circuit can't be routed, nothing says to
disconnect them.

**The new route only serves the circuit's `tap` lines.** If an old tap has none, the report warns of it:

    X: the equipment in B loses its feed when the old wires come out

You may mean to retire that equipment, so the plan, the exit code and `--additions` are the same either
way.

## Limits

- **Only the cores' resistance is counted,** so take any margin for terminals and jumpers off each limit.
- **The plan isn't always the best possible.** It aims for the most circuits routed, then the fewest
  metres of new cable, and then the least copper. But it routes one circuit at a time, in up to eight
  different sequences. So it may order more than it has to, and where cabinets are nearly full or no size
  can be ordered, it may leave out a circuit that another arrangement would fit.
- **Listing a circuit first doesn't protect it from one that needs less cable.** If only one of two fits,
  the first listed wins, unless that adds to the order, with the new cables at the sizes that they'd then
  need. So a long feed can be left out for a short circuit. The planner doesn't try every choice of those
  sizes, so on about 1 random site in 30,000, the first listed misses a place that it should have had.
- **"Too few free terminals" is about the sizes that were chosen** for the other circuits' new cables.
  Other sizes might fit.
- **A route doesn't branch,** so a tap up a dead end can't be served.
- **The search for a route through taps can give up.** Where taps send a route back past itself, on
  several linked lines, there can be too many routes to try. It stops after a fixed amount of work, which
  is the same on every run and every machine. A route that it has found by then is used, though it may not
  be the cheapest. Otherwise the reason says that it gave up, which doesn't mean that there's no route. On
  such lines, a reason's "at least" may also be well under the best route's resistance.
- **A circuit can't be moved again until its old wires are out.** It has only one set of them, so if a
  core of its new route fails before then, the design is refused.
- **Large designs take seconds.** Planning 1,500 circuits among 200 cabinets takes about 2 seconds, and
  20,000 among 2,000 about 25. Very long circuits, very loose limits and nearly full cabinets take longer.
  A search that gives up adds 2 to 4 seconds, or about 7 on a grid of 2,000 cabinets. A tapped feed that's
  left out at a crowded cabinet adds about a second, or 5 if thousands of circuits end there.

## What's proved and what's only tested

The search isn't proved. Its plan is checked on every run, before anything is printed, and the program
would stop if a check failed. It's proved that a plan only gets past those checks if it keeps the rules
below, which [src/safety.stet](src/safety.stet) states without using the checks' code. The proofs about
the schedules are in [src/terminations.stet](src/terminations.stet) and
[src/harms.stet](src/harms.stet).

### Proved of every plan

- **Cores and terminals.** No core carries two wires, old or not. Each cable joins two cabinets, with a
  terminal in both for every core. No terminal holds two cores, and a reserved one holds none.
- **Circuits.** Each has all of its wires, or has none and is recorded as not routed. Each wire leads from
  end to end on working cores, and the circuit is within its limit. Old wires are all there or all absent,
  and lead from end to end too.
- **Taps.** A wired circuit has every tap connected, on every wire, and within that tap's limit. One with
  no wires has none connected. A new circuit that has taps passes them in order, and visits no cabinet
  twice. Each old wire passes all of its circuit's old taps.
- **Sharing.** Circuits only share a cable if the rules allow it, even if they only have old wires there.
- **Pairs.** A new circuit's wires all take the same cables, which are paired if its kind needs that. In a
  paired cable, each of its pairs is on one twisted pair, with no other circuit, old wire or faulty core.
- **Spares.** Each cable that gets new wires is left with its required spares. One that ends up short was
  there before, and has lost none.
- **Existing work.** Every existing cable, wire and tap is where it was, and no rule or requirement has
  changed.
- **New cables.** Each is of a size that can be ordered, carries a new circuit and has its own name. It
  lies on a listed stretch and is as long as that and its slack, or else lies beside other cables and is
  as long as the longest.

### Proved of the schedules

These proofs are about the values in each row, before they're turned into text.

- **Rows.** Every core has a row at both of its ends, with the checked plan's terminal, far end, circuit,
  wire and jumper. No terminal joins two circuits, no existing circuit leaves a terminal, and no other
  wire lands on an old wire's. A jumper only joins a wire to itself.
- **Equipment.** Each wire of a wired circuit is marked at each of its taps, where it first arrives in
  that cabinet. A wire only shows equipment at its two ends, and where the design taps it.
- **Disconnecting.** An old wire is marked to be disconnected once its circuit has all of its new wires,
  and nothing else is. Where that cuts off a tap, the new wires are tapped in that cabinet, or else
  there's a warning for that circuit and cabinet.

### Only tested

Most of these tests use random sites of four or five cabinets, with faulty cores, reserved terminals, old
wires, taps and slack. They compare the planner with a slow model that tries every route.

- **Reading the design** is only tested, including every refusal of a bad line. The proofs are about the
  design as it was read.
- **Printing** is only tested: the report's text and totals, the warnings' words, that no warning is
  false, the additions and the exit code. One test rebuilds each plan from its printed report, and scripts
  follow every wire of a 200-cabinet railway through its schedules.
- **Finding routes** is only tested, and so is accepting safe wiring. A plan that left every circuit out
  would satisfy the proofs. The tests check that a circuit which is left out has no route in the finished
  plan, that its reason is true, and that it couldn't have had a later circuit's place without adding to
  the order. Some use lines of 24 cabinets, and yards of up to 16.
- **The size of the order** is only tested. No cable is ordered if one existing cable beside it could
  take all of its circuits. On the random sites, a single circuit gets the best plan there is. With no
  old wires, taps or slack, so do 98% of the plans for three circuits, and 96% of those for five.
- **Giving up and speed** are only tested. Searches are cut short at random points, and any other reason
  that they give still has to be true. Scripts time the program on up to 2,000 cabinets and 20,000
  circuits.

`stet prove` runs the proofs, and `stet test --scripts` runs the tests. [NOTES.md](NOTES.md) has the finer
rules, and [AGENTS.md](AGENTS.md) says where things are in the code.
