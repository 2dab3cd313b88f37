# Notes

## Open questions about the spec
None.

## Rules that must always hold
1. No core or terminal carries two circuits.
2. Every wire of a wired circuit can be traced unbroken to its far end and to each of its taps, within
   the resistance limit there. An old wire has to lead from end to end too, and pass the cabinets where
   it's tapped, but it has no limits and may be on faulty cores.
3. Incompatible circuits never share a cable, even if one of them has only old wires in it.
4. Existing connections are never moved. Only a wire that the designer lists as `old` is taken out.
5. New connections never use up a cable's required spares.
6. A new circuit's pairs stay together: in the same cables, and on one twisted pair where there are any.
7. A new wire never takes a core or a terminal that an old wire holds, even one of its own circuit. Nor
   does it share a twisted pair with any old wire, another circuit or a faulty core.
8. A new route passes its taps in their listed order, and never visits a cabinet twice.
9. No circuit is left out silently: it's wired in full, or named as not routed.
10. The search for a route through taps gives up after a fixed amount of work, the same on every run.
    A circuit that has no route by then isn't routed, and the others are planned as usual.
11. A cable joins two cabinets, and has one of each cabinet's terminals for every core.
12. A new cable is of a size that can be ordered, lies where cable may be laid, and has a name of its
    own. It's as long as its `stretch` and its slack, or else as the longest cable beside it.
13. Every cable that's ordered carries a circuit. None is ordered whose circuits could all go in one
    existing cable between the same cabinets, with the rest of the plan as it is and every rule kept.
    That holds even if a search gives up.
14. A schedule shows `equipment` on a wire at its two ends and its own taps, and nowhere else. It never
    labels a core that carries a wire as unused.
15. A schedule says `disconnect` on every terminal of an old wire whose circuit is otherwise wired in
    full, and nowhere else. If that cuts off tapped equipment for good, a warning names it.

## Other rules that a user would notice

### Reading a design
- Only the first mistake in a design is reported. A stretch that's too long with its slack is only
  reported once every line has been read, and is refused even if no cable would be laid on it.
- Names are case-sensitive, and can't hold `:`, `#`, any kind of space or an invisible character.
- A number has up to six digits, and a resistance up to three decimal places too.
- Lines end with LF or CR LF. Any other line break inside a line is refused, even in a comment.
- Sharing isn't passed on: `share a b` and `share a c` don't let b share with c.
- A tap's limit may be above its circuit's.
- A `tapped` line may come before or after the wires that it's on.

### Existing wiring
- A design whose existing wiring breaks rule 1, 2 or 3 is refused. A `wire` line on a faulty core
  counts as broken.
- A pair that's already split only gets a warning, and gets none if its wires are old. Two one-wire
  circuits that already share a twisted pair get none.
- Spares are counted for each cable, and not over all the cables between two cabinets. A cable that's
  already short of them, even because of old wires, gets a warning and no new circuits. None is ordered
  to make up for it.

### Choosing routes, cables and cores
- A circuit takes a long way round in existing cables, within its limit, before it has cable laid,
  unless the search for that way gives up.
- All of a new circuit's wires take the same cables. So four wires don't use two cables that each
  have one pair to give, and a circuit with more wires than any cable can give isn't routed.
- New circuits take the lowest spare cores, in the order they're listed. In a cable that isn't paired,
  a pair's cores needn't be neighbors, so it may get 1 and 3.
- A new cable never runs past a cabinet unless a stretch or a cable does.
- With no stretch, a new cable keeps its length even if that puts a circuit over its limit: beside
  cables of 100 m and 900 m, it's 900 m.
- A new cable takes the first run of free terminals that holds it, or else the lowest free ones.
- New cables are named N1, N2 and so on, skipping names that are in use.
- Putting a circuit in a later one's place adds to the order if it takes more metres, or as many and
  more copper. The other circuits stay in their cables for that comparison. Where a circuit's limit
  lets only some of its cables get thinner, not every choice is tried.

### Giving up
- The fixed amount of work is for each circuit that has taps, over all the times that it's routed in
  one run. Once that's spent, it can still take the path that it last found, if that has room. A
  circuit with no taps is never given up on.
- Trying a tapped circuit in the places of later ones has a fixed amount of work too. Once that's
  spent, it stays left out, with the usual reason.
- So has working out why a tapped circuit wasn't routed. If that runs out, the reason is that the
  search gave up, even if the limit is plainly too low. If it doesn't, and shows that there's no route,
  the usual reason is given.

### Why a circuit is left out
- The reason is about the finished plan, with the other circuits in place.
- Terminals are blamed only if more of them would give it a route. If several cabinets are short, one
  is named.
- The resistance given for its best route supposes that every cabinet has room. The best route to a tap
  is the best of those that go on through the later taps to the far end.
- A tap is named ahead of the far end, even if it has no limit of its own. If each of a circuit's limits
  can be met, but no route meets them all, the reason names the first that can't be met along with
  those before it, and the best route that keeps those.
- A circuit with taps whose ends aren't joined at all is told that no route passes its taps.

### The report
- Resistances are compared exactly, and printed rounded up to a milliohm.
- A core whose twin is used or faulty shows as `(unpaired)`, and isn't a spare.
- Warnings of lost feeds come after the others. They're in the order of the circuits, and then of each
  one's `tapped` lines.
