# Notes

## Open questions about the spec
None.

## Rules that must always hold
1. No core or terminal carries two circuits.
2. Each wired circuit can be traced unbroken from end to end, within its resistance limit. Old wires
   have to lead from end to end too, but may be on faulty cores or over the limit.
3. Incompatible circuits never share a cable.
4. Existing connections are never moved. Only a wire that the designer lists as `old` is taken out.
5. New connections never use up a cable's required spares.
6. A new circuit's pairs stay together: in the same cables, and on one twisted pair where there are any.
7. No circuit is left out silently: it's wired in full, or named as not routed.
8. A new circuit never shares a twisted pair with another circuit, or with a faulty core.
9. A cable joins two cabinets, and has one of each cabinet's terminals for every core.
10. A new cable is of a size that can be ordered, lies where cable may be laid, and is as long as its
    `stretch` and its slack, or else the longest cable beside it, with no slack. It carries a circuit,
    and has a name of its own.
11. No new wire is put on a core or terminal that an old wire holds, or on its twin in a paired
    cable, even if both are of one circuit.
12. No circuit shares a cable with an old wire of a circuit that it may not share with.
13. A schedule says `disconnect` on every terminal of an old wire whose circuit is otherwise wired in
    full, and nowhere else.
14. The rules for old wires change nothing in the plan of a design that has no `old` lines.
15. Every wire of a wired circuit can be traced unbroken to each of its taps, within that tap's limit.
    Every old wire passes the cabinets where it's tapped, with no limit.
16. A new route passes its taps in their listed order, and never visits a cabinet twice.
17. A schedule shows `equipment` on a wire at its two ends and its own taps, and nowhere else.
18. The rules for taps neither change nor slow the plan of a design that has no `tap` or `tapped`
    lines.
19. The rule for slack changes nothing in the plan of a design that has no `slack` line.
20. The search for a route through taps gives up after a fixed amount of work, the same on every run.
    A circuit that has no route by then isn't routed, and the others are planned as usual.
21. No schedule cuts off tapped equipment for good without a warning that names it.
22. No cable is ordered whose circuits could all go in one existing cable between the same cabinets,
    with the rest of the plan as it is and every rule kept. That holds even if a search gives up.
23. No core that carries a wire is labeled as unused.

## Other rules that a user would notice
- Spares are counted for each cable, and not over all the cables between two cabinets. A cable that
  is already short of them gets a warning and no new circuits, and none is ordered to make up for it.
- A design whose existing wiring breaks rule 1, 2, 3 or 15 is refused. A pair that is already split only
  gets a warning. Two one-wire circuits that already share a twisted pair get none.
- A limit applies to the worst loop, out on one of the circuit's wires and back on another.
  Terminals and jumpers count as 0, so any margin for them has to be taken off the limit.
- A pair is kept in one cable, and on one twisted pair if it has them. In other cable its cores
  needn't be neighbors, so it may get 1 and 3.
- All of a new circuit's wires take the same cables. So four wires don't use two cables that each
  have one pair to give, and a circuit with more wires than any cable can give isn't routed.
- With no stretch, a new cable is as long as the longest beside it, even if that puts a circuit over
  its limit: beside cables of 100 m and 900 m, it's 900 m.
- The better plan has the most circuits routed, then the fewest metres of new cable, and then the
  least copper. The planner aims for that and may miss it.
- Old wires get no warning of a split pair. Their cores aren't spares, so they can leave a cable
  short, with the usual warning.
- Warnings of lost feeds are in the order of the circuits, and then of each one's `tapped` lines.
- A core whose twin is used or faulty shows as `(unpaired)`, and isn't a spare.
- New circuits take the lowest spare cores, in the order they're listed.
- If two circuits compete for the last cores or terminals, the first listed wins, unless putting it
  in the other's place would add to the order: more metres, or as many and more copper. For that, the
  new cables on both routes get the sizes that they'd then need, and other circuits stay in their
  cables. Where a circuit's limit lets only some of its cables get thinner, not every choice is tried.
- The reason for leaving a circuit out is about the finished plan, with the other circuits in place.
  Terminals are blamed only if more of them would give it a route. If several cabinets are short,
  one is named. The resistance given for its best route supposes that every cabinet has room.
- A circuit with taps whose ends aren't joined at all is told that no route passes its taps.
- The best route to a tap is the best of those that go on through the later taps to the far end.
- If each of a circuit's limits can be met, but no route meets them all, the reason names the first
  that can't be met along with those before it, and the best route that keeps those.
- A tap's limit may be above its circuit's. A tap with no limit of its own is still named ahead of the
  far end.
- A `tapped` line may come before or after the wires that it's on.
- A circuit takes a long way round in existing cables, within its limit, before it has cable laid,
  unless the search for that way gives up.
- The fixed amount of work is for each circuit that has taps, over all the times that it's routed in
  one run. Once that's spent, it can still take the path that it last found, if that has room. A
  circuit with no taps is never given up on.
- Trying a tapped circuit in the places of later ones has a fixed amount of work too. Once that's
  spent, it stays left out, with the usual reason.
- Working out why a tapped circuit wasn't routed has a fixed amount of work too. If that runs out, the
  reason is that the search gave up, even if the limit is plainly too low. If it doesn't, and shows
  that there's no route, the usual reason is given.
- A new cable never runs past a cabinet unless a stretch or a cable does.
- Slack counts toward resistance, so it can call for a thicker cable, or put a circuit over its limit.
- A stretch that's too long with its slack is refused even if no cable would be laid on it. That's
  only reported once every line has been read.
- A new cable takes the first run of free terminals that holds it, or else the lowest free ones.
- New cables are named N1, N2 and so on, skipping names that are in use.
- A `wire` line on a faulty core is broken, so the design is refused.
- Sharing isn't passed on: `share a b` and `share a c` don't let b share with c.
- Only the first mistake in a design is reported. Names are case-sensitive, and can't hold `:`, `#`,
  any kind of space or an invisible character. A number has up to six digits, and a resistance up to
  three decimal places too.
- Lines end with LF or CR LF. Any other line break inside a line is refused, even in a comment.
- Resistances are compared exactly, and printed rounded up to a milliohm.
