# coreplan

Routes signaling circuits through the cores of trackside cables. Give it the cabinets, the existing
cables, the circuits and the company's rules. It finds a path and cores for each new circuit,
proposes cables from the standard sizes where it has to, and prints a cable order and a terminal
schedule for every cabinet.

## Running it

    stet build                          # writes tmp/main
    tmp/main examples/junction.txt

Among other things, that prints:

    CABLE ORDER
    Cable  Size     From  To    Length
    N1     12C-1.5  LOC2  LOC3   300 m
    N2     2P-0.9   LOC2  LOC3   300 m

    CABINET LOC1: 32 of 60 terminals free
    Terminal  Core   Far end  Circuit   Wire  Link          Work
           1  C1:1   RR:1     S1-RED    1     jumper to 13
           3  C1:3   RR:3     S3-RED    1     jumper to 16  connect
           9  C1:9   RR:9     (spare)
          25  N3:1   LOC2:39  P7-FEED   1     equipment     terminate, connect

Every core has its own terminal at each end, and a circuit crosses a cabinet by jumpers. Under
Work, `terminate` marks a new cable's core, and `connect` a new circuit's link.

The program changes no file. When a plan is accepted, add it to the design, so that later runs
treat it as existing. Until then, an edit to the design may give new circuits different cores.

    cp examples/junction.txt tmp/design.txt
    tmp/main --additions tmp/design.txt >> tmp/design.txt

The program only knows of wiring that the design lists. To have a circuit routed again, as when one
of its cores fails, delete its `wire` lines. **Then list all of its old cores as `faulty` until
they've been disconnected,** or the plan may give their terminals to another circuit. The schedules
never say to disconnect anything.

| Exit code | Meaning |
|-|-|
| 0 | Every circuit is wired. |
| 1 | Some weren't routed. Each is named with a reason, and the plan for the rest is printed. |
| 2 | The command line or the design can't be read, or the existing wiring breaks a safety rule. |
| 3 | The output couldn't be written. |
| 141 | The output was piped to a program that stopped reading, such as `head`. |

## The design file

[examples/junction.txt](examples/junction.txt) is a whole design. Each line has one statement, `#`
starts a comment, and a name has to be declared before it's used.

| Statement | Meaning |
|-|-|
| `spares 20% min 2` | Each cable keeps 20% of its cores spare, rounded up, and at least 2. This line is required, but `min` is optional. |
| `kind signal` | A kind of circuit. Add `twisted` if it needs paired cable, and `alone` if each circuit needs a cable to itself. |
| `share signal points` | Any two of these kinds may share a cable. Otherwise a kind only shares with itself. |
| `size 12C 12 cores 12.1 ohm/km` | A standard size, and the resistance of one core. For twisted pairs, write `5 pairs`. Add `obsolete` if it can't be ordered. |
| `cabinet RR 60 terminals` | A cabinet. |
| `reserved RR 1-4,9` | Terminals that belong to other equipment. |
| `stretch RR LOC1 450 m` | New cable of this length may be laid here. It may also go beside any existing cable. |
| `cable C1 12C 450 m RR:11-22 LOC1:1-12` | An existing cable, and its cores' terminals at each end. |
| `faulty C1 3,7` | Cores that can't be used, and aren't spares. |
| `circuit S1 signal RR LOC2 2 wires 30 ohm` | A circuit, and the limit on its loop resistance, out and back. Wires 1 and 2 are a pair, then 3 and 4. With `1 wire`, the limit is on that wire alone. |
| `wire S1 1 C1:1 C2:1` | The existing cores of wire 1, starting from the circuit's first cabinet. List all of a circuit's wires, or none to have it routed. |

## What's proved, checked and tested

**Checked on every run, by checks that are proved.** The search isn't proved. Its plan is checked
before anything is printed, and the program would stop if it failed. It's proved that no plan gets
past those checks unless:
- no core carries two circuits or wires, and no terminal holds two cores, or any if it's reserved;
- each cable joins two cabinets, and has one of each cabinet's terminals for every core;
- each wire leads from one end of its circuit to the other on working cores, within the limit;
- every two circuits in a cable are allowed to share it;
- each cable that gets a new circuit is left with its required spares;
- every existing cable, terminal and wire is where it was, and no rule or requirement has changed;
- a new circuit's wires all take the same cables, which are paired if its kind needs that. In a
  paired cable, each of its pairs is on one twisted pair, with no other circuit and no faulty core;
- each new cable is of a standard size that can be ordered, lies where cable may be laid, is as long
  as its stretch (or else the longest cable beside it), carries a new circuit and has its own name;
- each circuit either has all of its wires, or has none and is recorded as not routed.

[src/safety.stet](src/safety.stet) states those rules, and shares no code with the checks.

**Proved of the schedules.** Every core has a row at both of its ends. Each row's terminal, core, far
end, circuit, wire and jumper are those of the checked plan. That proof, in
[src/terminations.stet](src/terminations.stet), stops at the row's values, before they become text.

From those, [src/harms.stet](src/harms.stet) proves that no terminal joins two circuits, no existing
circuit leaves a terminal, a jumper only joins a wire to itself, and a cable that ends up short of
spares was there before and has lost none.

**Only tested.** Most of these tests use random sites of four or five cabinets, with faulty cores,
reserved and scattered terminals, and existing wires that split up or double back.
- Reading the design. The proofs are about the design as it was read.
- Printing the report and the additions, including the labels of unused cores, the reserved
  terminals, the Work column and the order's totals. One test rebuilds each plan from its printed
  report, and another follows every wire of a 200-cabinet railway through its schedules.
- That safe wiring is accepted, and that routes are found. Checks that refused everything, or a plan
  that left every circuit out, would satisfy the proofs.
- That a circuit that's left out has no route in the finished plan, and that its reason is true. Both
  are compared with trying every route. So is whether it could have had a later circuit's place.
- That on a line of 24 cabinets, a single circuit is routed whenever it can be, even at its very
  limit, and has no cable ordered if the existing ones will do.
- How good the plans are. On those sites, a single circuit gets the best plan there is. So do 98% of
  the plans for three circuits, and 96% of those for five. The tests fail if those results change, or
  if the railway orders more cable.

**The plan isn't always the best possible.** It aims for the most circuits routed, then the fewest
metres of new cable, then the least copper. But it routes one circuit at a time, in up to eight
different orders. So it may order more than it has to, and where cabinets are nearly full or no size
can be ordered, it may leave out a circuit that another arrangement would fit.

Planning 1,500 circuits among 200 cabinets takes about 2 seconds, and 20,000 among 2,000 about 25.
Very long circuits, very loose limits and nearly full cabinets take longer.
