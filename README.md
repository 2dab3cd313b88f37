# coreplan

Routes signaling circuits through the cores of trackside cables. Give it the cabinets, the existing
cables, the circuits and the company's rules. It finds a path and cores for each new circuit,
proposes cables from the standard sizes where it has to, and prints a cable order and a terminal
schedule for every cabinet.

## Running it

    stet build                          # writes tmp/main
    tmp/main examples/junction.txt

Among other things, that prints:

    CABLE ORDER
    Cable  Size     From  To    Length
    N1     12C-1.5  LOC2  LOC3   300 m
    N2     2P-0.9   LOC2  LOC3   300 m

    CABINET LOC1: 32 of 60 terminals free
    Terminal  Core   Far end  Circuit   Wire  Link          Work
           1  C1:1   RR:1     S1-RED    1     jumper to 13
           3  C1:3   RR:3     S3-RED    1     jumper to 16  connect
           9  C1:9   RR:9     (spare)
          25  N3:1   LOC2:39  P7-FEED   1     equipment     terminate, connect

Every core has its own terminal at each end, and a circuit crosses a cabinet by jumpers. Under
Work, `terminate` marks a new cable's core, `connect` a new circuit's link, `tap` a new tap, and
`disconnect` the link of an old wire that has been replaced.

The program changes no file. When a plan is accepted, add it to the design, so that later runs
treat it as existing. Until then, an edit to the design may give new circuits different cores.

    cp examples/junction.txt tmp/design.txt
    tmp/main --additions tmp/design.txt >> tmp/design.txt

| Exit code | Meaning |
|-|-|
| 0 | Every circuit is wired. |
| 1 | Some weren't routed. Each is named with a reason, and the plan for the rest is printed. |
| 2 | The command line or the design can't be read, or the existing wiring breaks a safety rule. |
| 3 | The output couldn't be written. |
| 141 | The output was piped to a program that stopped reading, such as `head`. |

## Ordering cable with slack

A cable that's cut to the surveyed length won't follow the troughing or reach the terminals. One line,
anywhere in the design, adds to every new cable on a listed `stretch`:

    slack 5% plus 6 m

That's 5% of the stretch, rounded up to a whole metre, and then 6 m for each cable. So 450 m becomes
479 m. It's the cable's length in the order, its totals, CABLES and `--additions`, and when the program
works out resistances and looks for the fewest metres.

Existing cables are as long as they're listed. A new cable beside them, where there's no `stretch`,
gets no slack, since theirs is in their length. The design is refused if it has a second `slack` line,
or a stretch that would come to over 999999 m.

## Tapping a circuit along its way

A tap has every wire of a circuit also feed equipment in a cabinet between its ends:

    circuit PW power A D 2 wires 12 ohm
    tap PW B 2 ohm
    tap PW C

A tap's limit is on the worst loop, or the lone wire, from the circuit's first cabinet to the tap. It
defaults to the circuit's limit, which still applies from end to end.

A new route passes its taps in their listed order, and never visits a cabinet twice. **It doesn't
branch, so a tap up a dead end can't be served.** A circuit gets all of its taps, or isn't routed.

On a circuit that has `wire` lines, a tap is made on the wires where they lie, in any order. The design
is refused if one of them misses the cabinet, or the tap is over its limit.

A tap takes no extra terminal. It's on the one where each wire first arrives in the cabinet, whose Link
reads `equipment, jumper to 5`. TAPS, after CIRCUITS, gives each tap's resistance. A tap is new work
until the design has its `tapped` line, which `--additions` prints.

Where taps send a route back past itself, on several parallel lines that are linked at every cabinet,
there can be too many routes to try. So the search gives up after a fixed amount of work for each
circuit, which takes a few seconds at most, and is the same on every run and every machine. If it has
found a route by then, that's used, though it may not be the cheapest. If not, the other circuits are
planned as usual, and this one is reported:

    FEED: the search for a route through its taps gave up, so check their order

That doesn't mean that there's no route, only that none was found.

## Moving a live circuit

To have a circuit routed again, as when one of its cores fails:

1. Change `wire` to `old` on all of its lines, add `old` to any `tapped` lines that it has, and list
   any failed core as `faulty`.

       faulty C2 2
       old S1-RED 1  C1:1 C2:1
       old S1-RED 2  C1:2 C2:2

2. Run the program, and add the plan to the design with `--additions`. The circuit is routed as any
   new one is, in its listed place, and then has both `old` and `wire` lines.
3. Wire and test the new route, change over, and take out what the schedules say to `disconnect`.
4. **Delete the `old` lines only once those wires are out,** and their old `tapped` lines with them.
   The program only knows of wiring that the design lists, and will give their cores to other
   circuits.

Until then, old wires count as live. Their cores aren't spares, and no new wire takes one, or its twin
in a paired cable. For sharing, the circuit is still in their cables. Its own new wires may go there
too, even if its kind is `alone`.

A schedule shows them as `old 1`, `old 2` and so on, even on a faulty core. If the circuit can't be
routed, it's reported as not routed, and nothing says to disconnect it. CIRCUITS and `--additions`
leave old wires out.

**A circuit can't be moved again until its old wires are out.** It has only one set of them, so if a
core of its new route fails before then, the design is refused.

The new route only serves the circuit's `tap` lines. If an old tap is to be disconnected, and its
circuit has no `tap` in that cabinet, the last lines of WARNINGS say so:

    X: the equipment in B loses its feed when the old wires come out

You may mean to retire that equipment, so the plan, the exit code and `--additions` are the same either
way. `--additions` prints no warnings, so read the report first.

## The design file

[examples/junction.txt](examples/junction.txt) is a whole design. Each line has one statement, `#`
starts a comment, and a name has to be declared before it's used. A circuit can't be named `(spare)`,
`(faulty)`, `(unpaired)` or `(reserved)`, in any mix of capitals, since those are the schedules' labels.

| Statement | Meaning |
|-|-|
| `spares 20% min 2` | Each cable keeps 20% of its cores spare, rounded up, and at least 2. This line is required, but `min` is optional. |
| `slack 5% plus 6 m` | Each new cable on a listed stretch is longer by that share of it, from 0% to 100% and rounded up, plus those metres. This line is optional, and so is `plus`. |
| `kind signal` | A kind of circuit. Add `twisted` if it needs paired cable, and `alone` if each circuit needs a cable to itself. |
| `share signal points` | Any two of these kinds may share a cable. Otherwise a kind only shares with itself. |
| `size 12C 12 cores 12.1 ohm/km` | A standard size, and the resistance of one core. For twisted pairs, write `5 pairs`. Add `obsolete` if it can't be ordered. |
| `cabinet RR 60 terminals` | A cabinet. |
| `reserved RR 1-4,9` | Terminals that belong to other equipment. |
| `stretch RR LOC1 450 m` | New cable of this length, and any slack, may be laid here. It may also go beside any existing cable. |
| `cable C1 12C 450 m RR:11-22 LOC1:1-12` | An existing cable, and its cores' terminals at each end. |
| `faulty C1 3,7` | Cores that can't be used, and aren't spares. |
| `circuit S1 signal RR LOC2 2 wires 30 ohm` | A circuit, and the limit on its loop resistance, out and back. Wires 1 and 2 are a pair, then 3 and 4. With `1 wire`, the limit is on that wire alone. |
| `wire S1 1 C1:1 C2:1` | The existing cores of wire 1, starting from the circuit's first cabinet. List all of a circuit's wires, or none to have it routed. |
| `old S1 1 C1:1 C2:1` | The same, for a wire that's still connected but is to be taken out. List all of a circuit's old wires or none, numbered apart from its `wire` lines. They're checked as those are, but may be on faulty cores or over the limit. |
| `tap S1 LOC1 20 ohm` | Every wire of the circuit also feeds equipment in this cabinet, which can't be one of its ends. The limit is optional. |
| `tapped S1 LOC1` | That tap, whose line has to come first, is already connected to the circuit's `wire` lines. With `old` at the end, it's on the old wires instead: it needs no `tap` and has no limit, but every old wire has to pass the cabinet. |

## What's proved, checked and tested

**Checked on every run, by checks that are proved.** The search isn't proved. Its plan is checked
before anything is printed, and the program would stop if it failed. It's proved that a plan only gets
past those checks if all of this is true:
- No core carries two wires, old or not. No terminal holds two cores, and a reserved one holds none.
- Each cable joins two cabinets, and has a terminal in both for every core.
- Each circuit has all of its wires, or has none and is recorded as not routed. It also has all of its
  old wires, or none.
- Each wire leads from one end of its circuit to the other. Old wires aside, it's on working cores, and
  the circuit's worst loop, or its lone wire, is within its limit.
- A wired circuit has every tap connected, on every wire, and within that tap's limit. A circuit with
  no wires has none connected. Each old wire passes all of its circuit's old taps.
- A new circuit that has taps passes them in order, and visits no cabinet twice.
- Circuits only share a cable if the rules allow it, even if they only have old wires there.
- Each cable that gets new wires is left with its required spares. Old wires' cores aren't spares.
- Every existing cable, terminal, wire and tap, old or not, is where it was, and no rule or
  requirement has changed.
- A new circuit's wires all take the same cables, which are paired if its kind needs that. In a
  paired cable, each of its pairs is on one twisted pair, with no other circuit, no old wire and no
  faulty core.
- Each new cable is of a size that can be ordered, lies where cable may be laid, carries a new circuit
  and has its own name.
- A new cable on a listed stretch is as long as that stretch and its slack. Any other is as long as the
  longest cable beside it.

Those limits count only the resistance of the cores, so **take any margin for terminals and jumpers
off the limit.** That a new cable is needed is only tested.

[src/safety.stet](src/safety.stet) states those rules, and shares no code with the checks.

**Proved of the schedules.** These proofs are about the values in each row. Turning them into text,
such as `equipment` and `disconnect`, is only tested.
- Every core has a row at both of its ends. Each row's terminal, core, far end, circuit, wire and jumper
  are those of the checked plan, for old wires too.
- No terminal joins two circuits, and no existing circuit leaves a terminal. No other wire lands on an
  old wire's terminal, even one of the same circuit.
- A jumper only joins a wire to itself.
- Each wire of a wired circuit is marked as a tap at each of its taps, on the terminal where it first
  arrives in that cabinet.
- A wire only shows equipment at its circuit's two ends, and where the design taps that wire.
- An old wire is marked to be disconnected once its circuit has all of its new wires, and nothing else
  is.
- Where a tap is marked to be disconnected, the circuit's other wires are tapped in that cabinet, or
  else there's a warning for that circuit and cabinet. The warnings' words and order, and that there
  are no false ones, are only tested.

Those are in [src/terminations.stet](src/terminations.stet) and [src/harms.stet](src/harms.stet). As a
second check on the rules above, harms.stet also proves that:
- a cable that ends up short of spares was there before, and has lost none;
- an old wire never shares a cable with a circuit that its own may not share with;
- a new cable on a listed stretch has all of its slack, and less than a metre more.

**Only tested.** Most of these tests use random sites of four or five cabinets, with faulty cores,
reserved and scattered terminals, and existing wires that split up or double back.
- Reading the design, including its `old`, `tap`, `tapped` and `slack` lines, and refusing a tap that's
  repeated or at one of the circuit's ends, a second stretch between two cabinets, or one that's too
  long with its slack. So is refusing a circuit that's named like a label, though the type of a name
  also rules that out. The proofs are about the design as it was read.
- The exit code, and printing the report and the additions. That includes naming the circuits that
  weren't routed, the labels of unused cores, the reserved terminals, the Work column, the TAPS table
  and the order's totals. One test rebuilds each plan from its printed report, and another follows
  every wire of a 200-cabinet railway through its schedules.
- That safe wiring is accepted, and that routes are found. Checks that refused everything, or a plan
  that left every circuit out, would satisfy the proofs.
- That a circuit that's left out has no route in the finished plan, and that its reason is true. Both
  are compared with trying every route. So is whether it could have had a later circuit's place
  without adding to the order, in every size of the new cables that the later one would leave. The
  planner doesn't try all of those sizes. In longer runs, it missed a place on about 1 site in 30,000.
- That no cable is ordered if one existing cable beside it could take all of its circuits, with the
  rest of the plan as it is. The test makes each such move, and the checks above have to refuse it.
  It also runs on yards of 12 cabinets, where searches are cut short.
- That on a line of 24 cabinets, a single circuit is routed whenever it can be, even at its very
  limit, and has no cable ordered if the existing ones will do.
- That a circuit with old wires is routed if it can be, even beside its own in a kind that's `alone`,
  and that the report shows them as described above. The tests of printing, of circuits that are
  left out and of a single circuit's best plan also run on sites that have old wires. One more moves
  300 of the railway's circuits at once.
- That a circuit with taps is routed if it can be, and that its reason is true if it isn't. The same
  tests run on sites that have taps, and another tries every route through yards of 15 or 16 cabinets.
  One more follows feeds that are tapped at each of 200 cabinets, and moves one of them.
- That slack counts in choosing a route. The tests of printing, of circuits that are left out and of a
  single circuit's best plan also run on sites that have a rule for it.
- That a search gives up in good time, on four linked lines of 50 and of 500 cabinets, and that the
  other circuits are planned as if that one weren't there. On the yards, searches are also cut short
  at random points, and any other reason that they give still has to be true.
- That a tapped feed that's left out only costs a few seconds, on lines of 2,000 cabinets and 20,000
  circuits, and that it still finds the one circuit among them whose place it should have.
- That the rules for `old` lines, taps and `slack` change nothing for a design that has none. The tests
  only fix some whole reports, and the figures below.
- How good the plans are. On those sites, a single circuit gets the best plan there is. With no old
  wires, so do 98% of the plans for three circuits, and 96% of those for five. The tests fail if
  those results change, or if the railway orders more cable.

**The plan isn't always the best possible.** It aims for the most circuits routed, then the fewest
metres of new cable, then the least copper. But it routes one circuit at a time, in up to eight
different orders. So it may order more than it has to, and where cabinets are nearly full or no size
can be ordered, it may leave out a circuit that another arrangement would fit.

- **Listing a circuit first doesn't protect it from one that needs less cable.** If only one of two
  fits, the first listed wins, unless that adds to the order, with the new cables at the sizes that
  they'd then need. So a long feed can be left out for a short circuit.
- **"Too few free terminals" is about the sizes that were chosen** for the other circuits' new cables.
  Other sizes might fit.

Planning 1,500 circuits among 200 cabinets takes about 2 seconds, and 20,000 among 2,000 about 25.
Very long circuits, very loose limits and nearly full cabinets take longer.

A feed that's tapped at each of 200 cabinets takes under a second. One whose search gives up takes 2 to
4 seconds, or about 7 on a grid of 2,000 cabinets. One that's left out at a crowded cabinet adds about
a second among 20,000 other circuits, or 5 if thousands of them end in that cabinet. Where there are
too many routes to try, the one that's chosen may not be the cheapest, and a reason's "at least" may be
well under the best route's resistance.
