# Notes

## Open questions about the spec
- **How should a circuit that's in service be moved off a faulty core?** Today its `wire` lines are
  deleted, and the program then takes its old cores to be free. So the same plan can say to connect
  another circuit to terminals that are still live, and nothing says to disconnect them. README.md
  gives a way round that. The alternative is a statement for wiring that's to be taken out, with
  `disconnect` in the schedules.
- **Are spares counted for each cable, or over all the cables between two cabinets?** For each
  cable, since a spare in a power cable is no use to a track circuit. A cable that is already short
  of spares gets a warning and no new circuits, and no cable is ordered just to make up for it.
- **What if the existing wiring already breaks a rule?** It can't be moved, so a design whose wiring
  breaks rule 1, 2 or 3 is refused. A pair that is already split only gets a warning. Two one-wire
  circuits that already share a twisted pair get none, though they could.
- **Which resistance does a limit apply to?** The worst loop, out on one of the circuit's wires and
  back on another. A circuit of one wire counts that wire alone. Terminals and jumpers count as 0,
  so any margin for them has to be taken off the limit.
- **How close together must a pair be?** In one cable, and on one twisted pair if it has them. In
  other cable it may get cores 1 and 3, and the alternative is to insist on neighbors.
- **May a circuit's pairs take different cables?** No. So four wires don't use two cables that each
  have one pair to give, and have cable ordered or aren't routed.
- **Where may a new cable go?** Beside any existing cable, and on any stretch that the design lists.
  With no stretch, it's taken to be as long as the longest cable beside it. Beside cables of 100 m
  and 900 m that's 900 m, which may put a circuit over its limit. The alternative is to ask for a
  stretch wherever lengths differ.
- **What makes one plan better than another?** The spec gives no prices. So it's the most circuits
  routed, then the fewest metres of new cable, and then the least copper. The planner aims for
  that and may miss it, as README.md says. To be sure of the best plan would take far longer.

## Rules that must always hold
1. No core or terminal carries two circuits.
2. Each wired circuit can be traced unbroken from end to end, within its resistance limit.
3. Incompatible circuits never share a cable.
4. Existing connections are never moved.
5. New connections never use up a cable's required spares.
6. A new circuit's pairs stay together: in the same cables, and on one twisted pair where there are any.
7. No circuit is left out silently: it's wired in full, or named as not routed.
8. A new circuit never shares a twisted pair with another circuit, or with a faulty core.
9. A cable joins two cabinets, and has one of each cabinet's terminals for every core.
10. A new cable is of a size that can be ordered, lies where cable may be laid, and is as long as its
    `stretch`, or else the longest cable beside it. It carries a circuit, and has a name of its own.

## Other rules that a user would notice
- All of a new circuit's wires take the same cables, so one with more wires than any cable can give
  isn't routed.
- A core whose twin is used or faulty shows as `(unpaired)`, and isn't a spare.
- New circuits take the lowest spare cores, in the order they're listed.
- If two circuits compete for the last cores or terminals, the first listed wins, unless putting it
  in the other's place would add to the order.
- The reason for leaving a circuit out is about the finished plan, with the other circuits in place.
  Terminals are blamed only if more of them would give it a route. If several cabinets are short,
  one is named. The resistance given for its best route supposes that every cabinet has room.
- A circuit takes a long way round in existing cables, within its limit, before it has cable laid.
- Nothing is added to a new cable for slack or tails, and it never runs past a cabinet unless a
  stretch or a cable does.
- A new cable takes the first run of free terminals that holds it, or else the lowest free ones.
- New cables are named N1, N2 and so on, skipping names that are in use.
- An existing wire on a faulty core is broken, so the design is refused.
- Sharing isn't passed on: `share a b` and `share a c` don't let b share with c.
- Only the first mistake in a design is reported. Names are case-sensitive, and can't hold `:`, `#`,
  any kind of space or an invisible character. A number has up to six digits, and a resistance up to
  three decimal places too.
- Lines end with LF or CR LF. Any other line break inside a line is refused, even in a comment.
- Resistances are compared exactly, and printed rounded up to a milliohm.
