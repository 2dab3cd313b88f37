# Reviews

The three bugs below have since been fixed, and a move that cuts off equipment now gets a warning. On
the other questions, the owner has kept the program as it is.

## 2027-01-09, of e89f49a

**Tried**
- 30,000 random sites of 3 to 11 cabinets, with slack, taps, faulty cores and tight cabinets. Each was
  planned, accepted, partly moved and planned again, beside a separate search of every route. There
  was no panic and no missed route, a lone circuit always got the fewest metres, and a second
  `--additions` was always empty.
- About 3,000 layouts of one to four lines, with up to 20,000 circuits, and feeds tapped at up to
  1,000 cabinets. None panicked, and the slowest took 34 s.
- The edges of `slack` and of a limit, odd numbers, a cable of 999,999 cores, CR LF, a link, additions
  added twice, the report fed back in, and a design cut short at every byte. Nothing was wrong.
- Linked lines whose cables all have room, with one new stretch at the end. That found the bug.

### Bug: a tapped circuit has its whole route ordered anew, beside empty cables

Three lines of 15 cabinets are linked at every cabinet, and every cable is empty. One more cabinet is
100 m past the end. This writes the design:

    { printf '%s\n' 'spares 20%' 'kind signal' 'size 4C 4 cores 12.1 ohm/km' 'size 4T 4 cores 7.41 ohm/km'
      for c in A B C; do for i in $(seq 15); do echo "cabinet $c$i 40 terminals"; done; done
      echo 'cabinet NEW 40 terminals'
      for c in A B C; do for i in $(seq 14); do echo "cable $c${i}L 4C 500 m $c$i:1-4 $c$((i+1)):5-8"; done; done
      for i in $(seq 15); do echo "cable A${i}X 4C 20 m A$i:9-12 B$i:13-16"; done
      for i in $(seq 15); do echo "cable B${i}X 4C 20 m B$i:9-12 C$i:13-16"; done
      printf '%s\n' 'stretch A15 NEW 100 m' 'circuit F signal A1 NEW 2 wires 900 ohm' 'tap F B12' 'tap F A3'
    } > tmp/design.txt

**Right answer:** one cable of 100 m, from A15 to NEW. The existing cables carry F the rest of the way,
at 391.556 ohm in all, and the aim is the fewest metres. The program gives that order itself if the
line for size 4T is deleted, though neither order uses that size.

**What it did:** it ordered **37 cables, 16,180 m**, with exit code 0 and no warning, in 0.03 s. They
follow that same path, at the same 391.556 ohm, and 36 of them lie beside an empty cable of their own
size and length.

README.md allows that a route "may not be the cheapest" where there are too many to try. But this is
the right path with 160 times the cable, for a lone circuit at under half its limit, and no owner
would send that order. It happened on 10 of 1,500 random layouts like this one, at worst with 48,800 m
for 111 m. With the taps listed in order along the line, it happened on 1 of 10,000.

### For the owner to decide

README.md or NOTES.md allows each of these, but they could hurt a user. "Four lines" is the design
above with lines A to D of 20 cabinets, an existing cable to NEW, and taps at B18 and then A3.

1. **A search that gives up can order cable without saying so.** On four lines, add
   `stretch A1 B18 8000 m`. The plan orders those 8,000 m, with exit code 0 and no warning, though the
   existing cables would do. Should the report say that a search was cut short?
2. **"Gave up, so check their order" can point the wrong way.** Four lines get that reason, though there
   is a route, which is found at once if line D is deleted. They get it with a limit of 1 ohm too,
   where it's the limit that's wrong.
3. **Moving a circuit can cut off equipment with no warning.** With `tapped X B old` and no `tap X B`,
   the schedule says to disconnect the equipment at B, and nothing feeds it again. The exit code is 0.
   Should that be under WARNINGS?
4. **A circuit can't be moved again while its old wires are in.** If a core of its new route fails, the
   design is refused, whether those wires are left as `wire` or changed to `old`. So no other circuit
   can be planned until the fault or some live wires are left out of the design.

## 2027-01-09, of a7d6faa

The review above looked mostly at one circuit's route, so this one looked at circuits that compete.
The code hasn't changed since, so that review's bug is still open.

**Tried**
- 46,000 crowded sites of 3 to 7 cabinets. Each left-out circuit was planned again in the place of
  every later one, with the sizes chosen afresh. That found bug 2, which is rare.
- About 450 railways of up to 2,000 cabinets and 20,000 circuits: rings, linked lines, a relay room
  that runs out of terminals, and a long feed that meets one crowded cabinet. That found bug 1.
- 30,000 sites of 14 to 26 cabinets with up to eight circuits, most of them tapped. The 87,000 circuits
  that were left out were tried on every path. None had a route, and terminals were blamed rightly.
- 2,230 lone circuits on lines of up to 100 cabinets, many near their limit, beside an exact answer.
  All were routed. A fifth ordered more than the fewest metres, by 7% at worst.
- 7,000 untapped circuits through meshes of nearly full cabinets, which took 0.5 s at most. Also a
  closed output, a folder and an empty file. Nothing here or above panicked.

### Bug 1: one left-out tapped circuit turns a second's work into four minutes

A single line has a feed, F, that's tapped at every tenth cabinet. The last cabinet but one has room
for F or P, but not both. With `n=2000`, this is the size that README.md plans in about 25 s:

    n=2000
    { printf '%s\n' 'spares 20%' 'kind signal' 'kind power alone'
      for c in 4 12 48; do echo "size ${c}C $c cores 12.1 ohm/km"; done
      for i in $(seq $n); do echo "cabinet L$i $((i == n - 1 ? 12 : 400)) terminals"; done
      for i in $(seq $((n - 1))); do echo "stretch L$i L$((i + 1)) 400 m"; done
      echo "circuit F power L1 L$n 2 wires 20000 ohm"
      for i in $(seq 10 10 $((n - 10))); do echo "tap F L$i"; done
      echo "circuit P power L$((n - 2)) L$n 2 wires 40 ohm"
      for c in $(seq $((n * 10))); do
        a=$((c % (n - 5) + 1)); echo "circuit S$c signal L$a L$((a + 3)) 2 wires 40 ohm"
      done
    } > tmp/slow.txt

**Right answer:** a plan in seconds. TICKET.md, README.md and rule 20 of NOTES.md give a tapped circuit
a fixed amount of work, which costs "a few seconds at most". Here there's only one path to try.

**What it did:** it took **251 s** to say that L1999 has too few free terminals for F, which is true.

| `n` | As written | Without F | Without P, so that F is routed | Without F's taps |
|-|-|-|-|-|
| 200 | 0.4 s | 0.1 s | 0.1 s | 0.2 s |
| 1000 | 30 s | 0.4 s | 0.4 s | 2.7 s |
| 2000 | 251 s | 0.8 s | 1.3 s | 12 s |

README.md says that nearly full cabinets take longer, but this is one cabinet and one circuit. It
takes a large design: on four linked lines of 200 cabinets, with 1,500 circuits, I saw 14 s at worst.

### Bug 2: the first listed circuit loses to a later one that needs ten times the cable

    spares 20%
    kind signal
    kind power alone
    size 4C 4 cores 12.1 ohm/km
    size 7C 7 cores 12.1 ohm/km
    size 12C 12 cores 12.1 ohm/km
    cabinet A 12 terminals
    cabinet B 40 terminals
    cabinet C 40 terminals
    stretch A B 100 m
    stretch B C 2000 m
    circuit FEED power A B 2 wires 90 ohm
    circuit FAR signal A C 4 wires 90 ohm
    circuit NEAR signal A B 4 wires 90 ohm
    circuit BIG signal A B 6 wires 90 ohm

**Right answer:** route FEED and NEAR, in a 4C and a 7C from A to B, which is 200 m. NOTES.md says that
of two circuits that compete for the last terminals, "the first listed wins, unless putting it in the
other's place would add to the order". FEED in FAR's place routes as many, and takes 1,900 m off it.
The program gives that plan itself if BIG is deleted, though neither plan routes BIG.

**What it did:** it routed FAR and NEAR, ordered **2,100 m**, and left out FEED because "A has too few
free terminals". README.md allows a plan that isn't the best, but that doesn't cover this rule.

### For the owner to decide

README.md or NOTES.md allows both of these.

1. **Listing a circuit first doesn't protect it.** If only one of two fits, the one that needs more
   cable is left out. So bug 1's design drops F, which is listed first and feeds 200 cabinets, for P,
   which is 800 m long. Should a designer be able to say which matters more?
2. **"Too few free terminals" may only be true of the sizes that were chosen.** Take bug 2's site, with
   16 terminals in B and no size 7C. Give it two circuits of `signal A B 2 wires 90 ohm`, and then two
   of `power A C 2 wires 90 ohm`. The signals share a 12C that fills A, and both power circuits are left
   out. Delete size 12C, and one of them is routed. Should the reason say that other sizes might fit?
