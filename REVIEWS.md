# Reviews

## 2027-01-07, of commit b83144b
One bug, in the time that `--keep-going` takes. No panic was found, and no answer that the spec or
the notes rule out.

### Bug: with one switch moved, `--keep-going` takes minutes where seconds would do
Take the largest branch in README.md's table, and plug one switch's uplink into the core after the
tables were collected:

    wiremap generate --switches 2000 --hosts 50000 > big.txt
    sed 's/^cable .* sw205 1$/cable sw1 999 sw205 1/' big.txt > moved.txt
    wiremap map --list --keep-going moved.txt

**Right:** the conflicts and the map, in seconds. README.md gives "up to 10 s and 620 MB" for this
branch with 20 hosts moved, and only warns of long chains, which this isn't. The owner accepted the
time on a long row of switches alone. And the program can do it: with `--check` for each host that
it ends up naming as moved, it prints as many conflicts and the same cables in the last column's
time.

**Seen:** it ends with a map, but prints nothing until then. These times are on four cores.

| Switches and hosts | Switch moved | Hosts named as moved | Time | With those hosts checked |
|-|-|-:|-:|-:|
| 2,000 and 50,000 | `sw205` | 468 | 15 min 49 s | 12 s |
| 2,000 and 50,000 | `sw2000` | 29 | 95 s, in 880 MB | 0.2 s |
| 1,000 and 20,000 | `sw105` | 122 | 52 s | not timed |
| 1,000 and 20,000 | `sw1000` | 20 | 13 s | not timed |

The last row has just 20 hosts moved, on a smaller branch, and is already over README.md's 10 s.
With 200 switches and 5,000 hosts, moving `sw2` took 8 s.

### For the owner to decide
README.md or NOTES.md allows each of these, but they could hurt a user. In the files, `;` stands for
a line break.

1. **A check can pass on a cable that also serves another device.** With
   `table sw 1 atm; table sw 2 till; hub h; cable sw 1 h; cable h atm; cable h till`, `--check atm`
   exits with 0 and prints `certain sw 1 -- atm`. Pulling that cable cuts off the till too.
2. **Checking a switch doesn't check its own ports.** With `table core 1 server;
   table core 2 edge till; table edge 1 core server; table edge 2 till; cable core 1 server;
   cable core 2 edge 5; cable edge 2 till`, `--check edge` exits with 0 and prints
   `certain core 2 -- edge 1`, though the cable is in port 5. In a branch with one switch, checking
   that switch tests nothing, and the output doesn't say so.
3. **`--keep-going` can hide a second conflict, and mark a wrong map certain.** With `table a 1 b;
   table a 3 b; table a 2 till; table b 1 a; table b 2 till; cable a 1 b 1; cable a 2 till`, it sets
   `b` aside, sends no frame, and prints `certain a 2 -- b 1` and `certain b 2 -- till`. Neither
   cable exists, and the first fits neither port that the file gave for `b`. Should a device that's
   set aside always be asked for a frame?
4. **A host that's left off may hang on a certain cable.** With `table sw 1 atm till;
   table sw 2 till`, `--keep-going` prints `certain sw 1 -- atm`, and leaves off the till, which may
   well share that port.
5. **Two spellings still hide a conflict.** `table a 1 b; table a 2 aa:01; table b 1 a;
   table b 2 aa-01` gives a map that's all certain, with one address in two places. A name followed
   by the invisible U+FE0F is a second device too. `Gi0/1` and `gi0/1` are two ports, so a hub on
   that port is drawn as two certain cables.
6. **One moved switch reads as hundreds of moved hosts.** In the bug above, one cable changed. The
   output has 468 conflicts and names 468 hosts as moved, but not the switch.

### What was tried
- About 310,000 random branches of up to 150 switches, against a checker written for this review.
  They were trees, stars and chains, with nested hubs, thin tables, moved hosts and switches,
  repeated and shuffled lines, and mixes of `--check`, `--keep-going`, `--max-frames` and
  `--max-retries`. It checked the entries, the senders, the marks, and who was set aside, left off
  or moved. On up to eight devices it checked certain cables against every tree, and it checked
  that small conflicts rule out every tree and need each entry.
- Large files respelled with MAC addresses, accents, `#`, a name of 70,000 bytes, tabs, comments,
  CR LF and a byte order mark. The map was the same each time.
- Keywords as names, files with no switch or no host, odd line ends, odd and huge arguments, a slow
  pipe, a folder, a full disk, and the program's own map as input.
- Times on branches of up to 52,000 devices, with stale entries, moved hosts and moved switches.

## 2027-01-07, a second review, of commit e8e1ebd
No new bug was found. The code hasn't changed since the review above, so its bug stands. This one
looked mostly at files with no `cable` lines, as a real branch's would be, at mistakes in collecting
the tables, and at what can happen to the file itself.

### For the owner to decide
README.md or NOTES.md allows each of these, but they could hurt a user.

1. **One stale entry can leave over 1,600 hosts off the map.** This moves one of 7,178 entries to
   another port, in an ordinary tree with thin tables:

       wiremap generate --switches 200 --hosts 5000 --kept-percent 10 | grep -v '^cable\|^hub' |
         sed '/^table sw56 1 /s/ pc1053//; /^table sw56 18 /s/$/ pc1053/' > stale.txt
       wiremap map --keep-going stale.txt

   The conflict has 1,925 entries, and says that the retries ran out. All of its addresses are set
   aside anyway, so 1,637 of the 3,768 hosts are left off, where README.md warns of "dozens". With
   `--max-retries 100000`, it takes a second, lists 41 entries and leaves off 18. Just reversing the
   file's lines also leaves off 18. It's rare: the retries ran out in 4 of about 700 such conflicts.
   Should a conflict that wasn't narrowed down set anyone aside?
2. **`--keep-going` usually sets the server aside, though it never moved.** In generated branches
   with nothing aged out, no `cable` lines and one stale entry, the server `pc1` was set aside in
   382 of the 414 runs that had a conflict. It's then left off the map. Losing the best-known
   address can also make the run much slower:

       wiremap generate --switches 5000 --hosts 12000 --kept-percent 100 |
         grep -v '^cable\|^hub' > fresh.txt
       awk '$1 == "table" && substr($2, 3) % 2 == 0 { for (i = 4; i <= NF; i++)
         $i = ($i == "pc2" ? "pc3" : $i == "pc3" ? "pc2" : $i) } 1' fresh.txt > swapped.txt
       wiremap map --keep-going swapped.txt

   That has two hosts swapped and one conflict. It takes 23 s, and fresh.txt takes 0.07 s.
3. **A file that's cut off inside a line can be mapped with no warning,** since the last line
   needn't end with LF. `printf 'table sw 1 atm\ntable sw 2 till-1 till-2\n' | head -c 32` gives
   `certain sw 2 -- till-1`, and pulling that cable cuts off the other till too. Of 300 random cuts
   in the tables of a generated file, 140 gave a map, 47 gave a conflict that the whole file doesn't
   have, and 113 were refused. Should a last line with no LF get a warning?
4. **Empty tables take a hundred times the memory.** README.md's largest branch takes 25 MB. With
   `--kept-percent 0`, as after a power cut, it takes 2.4 GB and up to 3 s. README.md only gives
   such a figure for `--check`.

### What was tried
- About 200,000 branches of up to 50 switches, and 7,800 of up to 1,000, most of them with a mistake
  in the tables: two switches' names swapped or merged, ports numbered off by one, one address on
  two hosts, a CPU port, a doubled uplink, or some tables from another wiring. None panicked. Each
  run's first two conflicts, unless the retries ran out, were conflicts again when fed back in.
  Three runs were stopped at 30 s. They had `--keep-going`, `cable` lines and a quarter of the
  tables from another wiring, so they look like the bug above.
- Following "To settle more" by hand on 6,000 branches, by adding those broadcasts' entries to the
  file until the line went away. It never asked for a device twice, and it ended at the map that
  full tables and the simulation both give. Each certain cable on the way was in that map.
- Times on stars, tiers, binary trees, chains and switches around one hub, of up to 2,000 switches.
  The tables were full, empty, downstream only, or from traffic to several servers. Without
  `--keep-going`, the slowest took 11 s. Rings of 4 to 100 switches were all reported as conflicts.
  From 12 up the retries ran out, and with a million retries, 24 or more were stopped at 30 s.
- One core against four, on 1,500 branches and the largest one. The output was the same.
- A file given twice, cut at every byte, replaced by renaming during runs, and reached through links
  and a link loop. Two branches in one file, closed standard streams, a path that isn't UTF-8, and
  `generate` with 20,000 switches or a million hosts.
