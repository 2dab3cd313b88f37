# Reviews

## 2027-01-09, of e89f49a

**Tried**
- 30,000 random sites of 3 to 11 cabinets, with slack, taps, faulty cores and tight cabinets. Each was
  planned, accepted, partly moved and planned again, beside a separate search of every route. There
  was no panic and no missed route, a lone circuit always got the fewest metres, and a second
  `--additions` was always empty.
- About 3,000 layouts of one to four lines, with up to 20,000 circuits, and feeds tapped at up to
  1,000 cabinets. None panicked, and the slowest took 34 s.
- The edges of `slack` and of a limit, odd numbers, a cable of 999,999 cores, CR LF, a link, additions
  added twice, the report fed back in, and a design cut short at every byte. Nothing was wrong.
- Linked lines whose cables all have room, with one new stretch at the end. That found the bug.

### Bug: a tapped circuit has its whole route ordered anew, beside empty cables

Three lines of 15 cabinets are linked at every cabinet, and every cable is empty. One more cabinet is
100 m past the end. This writes the design:

    { printf '%s\n' 'spares 20%' 'kind signal' 'size 4C 4 cores 12.1 ohm/km' 'size 4T 4 cores 7.41 ohm/km'
      for c in A B C; do for i in $(seq 15); do echo "cabinet $c$i 40 terminals"; done; done
      echo 'cabinet NEW 40 terminals'
      for c in A B C; do for i in $(seq 14); do echo "cable $c${i}L 4C 500 m $c$i:1-4 $c$((i+1)):5-8"; done; done
      for i in $(seq 15); do echo "cable A${i}X 4C 20 m A$i:9-12 B$i:13-16"; done
      for i in $(seq 15); do echo "cable B${i}X 4C 20 m B$i:9-12 C$i:13-16"; done
      printf '%s\n' 'stretch A15 NEW 100 m' 'circuit F signal A1 NEW 2 wires 900 ohm' 'tap F B12' 'tap F A3'
    } > tmp/design.txt

**Right answer:** one cable of 100 m, from A15 to NEW. The existing cables carry F the rest of the way,
at 391.556 ohm in all, and the aim is the fewest metres. The program gives that order itself if the
line for size 4T is deleted, though neither order uses that size.

**What it did:** it ordered **37 cables, 16,180 m**, with exit code 0 and no warning, in 0.03 s. They
follow that same path, at the same 391.556 ohm, and 36 of them lie beside an empty cable of their own
size and length.

README.md allows that a route "may not be the cheapest" where there are too many to try. But this is
the right path with 160 times the cable, for a lone circuit at under half its limit, and no owner
would send that order. It happened on 10 of 1,500 random layouts like this one, at worst with 48,800 m
for 111 m. With the taps listed in order along the line, it happened on 1 of 10,000.

### For the owner to decide

README.md or NOTES.md allows each of these, but they could hurt a user. "Four lines" is the design
above with lines A to D of 20 cabinets, an existing cable to NEW, and taps at B18 and then A3.

1. **A search that gives up can order cable without saying so.** On four lines, add
   `stretch A1 B18 8000 m`. The plan orders those 8,000 m, with exit code 0 and no warning, though the
   existing cables would do. Should the report say that a search was cut short?
2. **"Gave up, so check their order" can point the wrong way.** Four lines get that reason, though there
   is a route, which is found at once if line D is deleted. They get it with a limit of 1 ohm too,
   where it's the limit that's wrong.
3. **Moving a circuit can cut off equipment with no warning.** With `tapped X B old` and no `tap X B`,
   the schedule says to disconnect the equipment at B, and nothing feeds it again. The exit code is 0.
   Should that be under WARNINGS?
4. **A circuit can't be moved again while its old wires are in.** If a core of its new route fails, the
   design is refused, whether those wires are left as `wire` or changed to `old`. So no other circuit
   can be planned until the fault or some live wires are left out of the design.
