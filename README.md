# wiremap

Works out how a branch office's switches are cabled, from the addresses that they've learned on each
port. It finds hidden hubs, and where the tables leave doubt, it sends test frames through a
simulation of the branch.

    $ stet build -o tmp/wiremap
    $ tmp/wiremap map examples/branch.txt
    Sent 1 test frame, from: printer

             core
    certain  ├─ 1 ── server
    certain  ├─ 2 ── (hub 1)
    certain  │     ├─── atm-1
    certain  │     └─── atm-2
    certain  └─ 10 ── (hub 2)
    certain        ├─── 24 counter
    certain        │     ├─ 1 ── till-1
    certain        │     └─ 2 ── till-2
    certain        └─── printer

    2 switches, 6 hosts and 2 hubs, with 9 certain cables and 0 guesses.

Each line is a cable, with the port at each end that's a switch. `?` is a port that no table names.
A switch's ports are in the order of its front panel, with the numbers in their names going by
value: `Fa0/9`, `Fa0/10`, `Gi0/1`, and `?` last. NOTES.md has the whole rule.

With no test frames, part of the same map is guessed, and it says which frames would help:

    $ tmp/wiremap map --list --max-frames 0 examples/branch.txt
    certain  core 1 -- server
    certain  core 2 -- (hub 1)
    certain  (hub 1) -- atm-1
    certain  (hub 1) -- atm-2
    guess    core 10 -- counter 24
    guess    counter 1 -- till-1
    guess    counter 2 -- till-2
    guess    counter ? -- printer

    2 switches, 6 hosts and 1 hub, with 4 certain cables and 4 guesses.
    To settle more, send a broadcast from: printer

Tables that no tree agrees with are narrowed down to the entries that conflict:

    $ printf 'table a 1 b pc2\ntable a 2 pc1\ntable b 1 a\ntable b 2 pc1\n' | tmp/wiremap map
    No tree of cables agrees with all of these entries:
      table a 1 b
      table a 2 pc1
      table b 1 a
      table b 2 pc1

Each of those entries is needed, unless this line follows them (see Speed):

    The retries ran out, so some of these may not be needed. Try a higher --max-retries.

`generate` makes up a branch of any size:

    $ tmp/wiremap generate --switches 200 --hosts 5000 | tmp/wiremap map | tail -1
    200 switches, 5,000 hosts and 225 hubs, with 5,424 certain cables and 0 guesses.

It exits with 0 for a map, 1 for a conflict, 2 for bad input, 3 if output was lost, and 4 if it gave
up (see Speed).

## When devices have moved
With `--keep-going`, a conflict doesn't end the run. It can't show which entry is stale, so each
address in its entries from the file is *set aside*: the file's entries for that address are dropped
from every table. The device is then asked for a test frame, whose entries are never dropped. If no
doubt calls for that frame sooner, it goes out when testing would otherwise end, and the run goes on
from there. A host that has no entry when testing ends is left off the map, unless the file has no
switch.

    $ printf 'table sw 1 atm\ntable sw 2 till\ntable sw 3 till\n' | tmp/wiremap map --keep-going
    No tree of cables agrees with all of these entries:
      table sw 2 till
      table sw 3 till
    Set aside: till

             sw
    certain  └─ 1 ── atm

    1 switch, 1 host and 0 hubs, with 1 certain cable and 0 guesses.
    Left off the map: till

If a switch learns a sender on another port than one that the file gives, a last line names it:

    Test frames show that these have moved: till

`--max-frames` covers the whole run, and `--max-retries` starts afresh after each conflict. It exits
with 1 if there was a conflict, and else with 0, even with hosts left off. If it gives up, it still
prints the conflicts so far, and exits with 4. The limits are:
- **Devices that never moved may be set aside too,** and dozens of them if a conflict is long. A
  host that's in every table, such as the server, is often set aside though it never moved.
- **A conflict whose retries ran out can set aside far more than dozens.** One left 1,637 of 3,768
  hosts off the map, and 18 with a higher `--max-retries`.
- **A switch that's set aside and can't send a frame may still be drawn wrongly, as certain.**
  That's with no `cable` lines, or once `--max-frames` is used up.
- **A stale entry that conflicts with nothing is still believed.** That includes one whose conflict
  went away when another device was set aside.
- **"Certain" speaks only of the entries that were kept and the devices on the map.** So a host
  that's left off may hang on a certain cable.

## Before you pull a "certain" cable
"Certain" means that the table entries force the cable. That has limits:
- **A hub on the map may be several,** plugged into each other. The cables between them aren't
  shown, and two cables that are drawn to one hub may end at different boxes.
- **A cable may hide a repeater,** or a hub with only two cables, so it may really be several cables
  in a row. If that hub also serves a device that the file doesn't name, pulling the cable can cut
  that device off too.
- **Every entry is believed.** A stale one, such as that of a till which has since moved to another
  port, is only reported if it conflicts with other entries. If it doesn't, a cable can be marked
  certain and be wrong. So collect fresh tables first, or check the device on the cable.

`--check NAME` has a switch or a host send a test frame, even if its cable is certain or the tables
already conflict. If a switch learns it on another port than the file gives, that's a conflict. Here
two tills have swapped ports:

    $ tmp/wiremap map --check till-1 examples/swapped.txt
    Sent 1 test frame, from: till-1

    No tree of cables agrees with all of these entries:
      table sw 2 till-1
      table sw 3 till-1  # learned from a test frame

Repeat it to check several devices. Their frames go out first, in the order given, and more follow
if doubt remains. Without `--keep-going`, only one conflict is printed, which may be about other
devices. With it, a checked device that's found elsewhere is set aside, placed by its frame, and
named as moved.

**Other devices' entries are still believed.** So checking just one of the swapped tills puts both
on a hub that isn't there. Adding `--check till-2` gives the real map.

    $ tmp/wiremap map --keep-going --list --check till-1 examples/swapped.txt | tail -7
    certain  sw 1 -- atm
    certain  sw 3 -- (hub 1)
    certain  (hub 1) -- till-1
    certain  (hub 1) -- till-2

    1 switch, 3 hosts and 1 hub, with 4 certain cables and 0 guesses.
    Test frames show that these have moved: till-1

A switch doesn't learn its own frame, so for a cable between two switches, check both.

It exits with 2, and sends nothing, if a name isn't exactly that of a switch or a host, if the file
has no `cable` lines, or if `--max-frames` is less than the number of devices to check.

## The branch file
| Line | Meaning |
|-|-|
| `table SWITCH PORT ADDRESS...` | The switch has learned these addresses on this port. |
| `switch NAME...` | These are switches. It's only needed for one with no `table` line. |
| `host NAME...` | These are hosts. It's only needed for one that no other line names. |
| `cable END END` | A real cable. Each end is `SWITCH PORT`, a host or a hub. |
| `hub NAME...` | These are the hubs that `cable` lines name. |

A name is any word, such as `Gi0/1` or a MAC address, and a device's name is its address. `#` begins
a comment only at the start of a word, so `till#3` is one name, and `till #3` is `till` and a
comment. Spaces and tabs separate words, and lines end with LF or CR LF.

One device under two spellings could hide a conflict, so the file is refused if:
- Two switches, hosts or hubs have names that differ only in the case of A to Z, as `AA:01` and
  `aa:01` do. Ports are compared exactly, so `A` and `a` are two ports.
- A word outside a comment has one of the invisible characters U+00AD, U+200B to U+200D, U+2060 to
  U+2064, or U+FEFF. The file may still begin with a byte order mark.

**Other look-alikes are different devices,** such as `aa:01` and `aa-01`, `É` and `é`, or a Latin
and a Cyrillic letter. They can still hide a conflict, so spell each device one way.

If the file doesn't end with LF, it's still mapped, with this warning on standard error. Check the
copy before you trust the map. **A file that's cut just after a line break gets no warning.**

    wiremap: the last line has no line break, so the file may be cut off

The `cable` lines are optional, and are hidden from the mapper. Without them there's no simulation,
so no frames are sent.

## Speed
| Generated branch, with a fifth of the entries aged out | Test frames | With them | Tables alone |
|-|-:|-:|-:|
| 200 switches and 5,000 hosts | 1,020 | 8 ms, in 5 MB | 7 ms, in 5 MB |
| 1,000 switches and 20,000 hosts | 4,256 | 29 ms, in 12 MB | 19 ms, in 10 MB |
| 2,000 switches and 50,000 hosts | 10,635 | 65 ms, in 25 MB | 53 ms, in 19 MB |
| 2,000 switches and 5,000 hosts | 1,967 | 78 ms, in 13 MB | 164 ms, in 12 MB |

The frames are for seed 1. The rest is from `slow/time.py tmp/wiremap`, over three seeds, on four
cores of a shared machine. With nothing aged out, the first branch takes 34 frames.

Most of those frames can't be avoided: if a host's own switch has forgotten it, only a frame from
that host shows which port it's in.

If no frame can be sent and no address is in every table, finding a tree is NP-hard, and takes a
search. That's usually quick, but took about 6 s for 3,000 switches with thin tables, and 40 s for a
chain of 600. It gives up after `--max-retries` wrong guesses. Narrowing a conflict down has the
same limit, so a loop of a dozen switches can be reported with hundreds of entries where 33 would
do, and a line that says the retries ran out. One broadcast from any device makes the search
needless.

Thin tables take more frames, but little more memory. With any share of its entries, down to none,
the branch of 50,000 hosts takes under 40 MB and up to 2 s (`slow/memory.py tmp/wiremap`).

With `--keep-going`, once a frame has been heard, a large branch's conflicts are cleared a few
switches at a time. On the branch of 50,000 hosts:

| What has moved | Time | Memory |
|-|-:|-:|
| 20 hosts | up to 0.8 s | 35 MB |
| A switch with 29 hosts behind it | 0.3 s | 40 MB |
| A switch with 468 hosts behind it | 1.6 s | 45 MB |
| A switch with about 15,000 hosts behind it | 16 s | 610 MB |

Until a frame has been heard, as with no `cable` lines, each conflict is narrowed down from the
whole tables, and those 20 hosts take about 10 s. Long chains with thin tables are slower, since
their conflicts are long: 200 switches in one row have taken 5 s with a fifth of the entries, and 35
s when each knew only what's within three hops.

Checks add little to those times, and checking all 52,000 devices takes 0.2 s and 55 MB.

Only the first round reads every entry in the file. It leaves a digest of the few that imply the
rest (src/digest.stet), and later rounds work with just the devices that are still in doubt. The
checks at the end read every entry again. Of a frame's entries, too, a round keeps just the few that
imply the rest (src/teaching.stet). That saves little if the frames all come from one part of the
branch, as in the last row above or when `--max-frames` stops a survey of empty tables halfway, or
if hundreds of switches share one hub.

## What's proved and what's tested
The proofs begin at the tables in memory, and end at the map and its marks (`Chart.follows_from` in
src/chart.stet). They take every entry as true, stale or not. These jobs are only tested:
- Reading the file, warning if it ends inside a line, passing the options on, and printing.
- Recording what the switches learn from a frame, and keeping that until the map is checked, even
  past a conflict.
- With `--keep-going`, dropping the right entries and keeping the right devices on the map. All that
  follows is then about the entries and the devices that were kept.

### The map
- **Checked on every run:** it's one tree, with each device once and at most one cable in a port,
  and it agrees with every entry, from the file or from a test frame. If a check fails, the program
  panics and prints no map.
- **Proved:** no map skips those checks. The check of the entries passes a map just when, for each
  entry, the way from the switch to the address is through that entry's port.
- **Only tested:** that there's a map when there should be. No proof or check stands behind a report
  of a conflict, and the search may give up on tables that do have a tree.

### "Certain"
| The map | What stands behind its certain cables |
|-|-|
| No test frame was heard | **Proved:** each switch on the cable, or on its hub, has every device behind the same port in every tree that agrees with the tables. |
| Frames were heard, and every cable is certain | **Checked on every run,** by the audit below. It's proved that if that passes, every tree that agrees with the entries has every device behind the same port of every switch. |
| Frames were heard, and guesses are left, as with a low `--max-frames` | **Partly checked,** by the same audit, and otherwise only tested. |

The audit (src/audit.stet) reads the entries themselves, and not the digest. It makes sure that a
switch with a certain cable has seen something at or beyond each of its neighbors, and that two
switches on a certain cable couldn't be swapped. On a map with guesses, it wouldn't notice that a
device further off could move.

Both proofs are about ports. That the same ports mean the same cable, within the limits under
"Before you pull a certain cable", is only tested. So is that forced cables do get marked, and that
the audit passes right marks.

### Also proved
- No device is asked for a frame twice, the limit on frames is kept, and the list of senders has
  exactly the devices that were asked. With `--keep-going`, that holds over the whole run.
- Recording new frames never changes the earlier ones. That no frame is lost is only tested.
- With `--keep-going`, no device is set aside twice. The devices that are left off are just the
  hosts with no entry left, if there's a switch, and the map has as many devices as remain.
- If `--keep-going` prints a map with frames to spare, each device that was set aside has been asked
  for a frame. The order of those frames, and that such a device is drawn behind its real ports, are
  only tested.
- If `--check` isn't refused, it picks just the named devices, each once, and they fit in the limit
  on frames. The mapper asks all of such a list first and in order, even if the run ends in a
  conflict. That the list is in the command line's order, that no good `--check` is refused, and
  that a checked device is drawn behind its real ports, are only tested.
- Finding, adding and removing the numbers in a span of a bit set, and the transpose of a bit
  matrix, give the right bits at any size.

### Only tested
- **Against the plain version** in src/plain, which is the mapper before it was tuned: the same
  output and exit code, on generated, odd and damaged files of up to 140 switches, and with
  `--keep-going` or `--check` on odd ones of up to 12.
- **Against a list of every possible tree,** on branches of up to six devices: a tree is found just
  when there is one, a conflict rules out every tree and needs each of its entries, and enough
  frames reveal the real wiring. A certain cable is in every tree that agrees with the entries,
  after any number of frames, even if some are lost or an entry is stale.
- **Against a search for other trees,** on branches of up to 135 switches, with no frames, some or
  all: the solver finds no tree that moves a device as seen from a certain cable.
- **On tables of just what's nearby,** of up to 80 switches: the search finds a tree, and doesn't
  give up.
- **With every kind of line break and white space:** two lines or two names are never read as one.
- **On made-up names and ports,** in every kind of line: each word outside a comment is read whole.
- **With a device in another case, or an invisible character, anywhere in a file:** it's refused.
- **Against a slow model,** on branches of 65 to 134 switches with stale entries: a conflict rules
  out every tree and needs each of its entries. On three or four switches with few retries, it needs
  each entry or says that the retries ran out.
- **Against the real wiring** of generated branches, of up to 10,500 devices: the printed map agrees
  with the tables, certain cables are real, and few frames are sent. With 52,000 devices and test
  frames, the map is the real wiring.
- **By reading the drawing back** into cables: they agree with the file's entries and the frames',
  and have the marks that `--list` gives. That's on odd branches and on one of several pages. The
  drawings of the two large branches above are read back too.
- **Against a slow model of the rule,** on made-up names in shuffled files: the order of a switch's
  ports in the drawing, in the list and in a conflict. It's also tested that reversing that order
  changes no cable, mark, test frame or entry of a conflict.
- **With `--keep-going` and devices that have moved:** on up to six devices, each conflict rules out
  every tree, there are no more of them than stale devices, and a certain cable is forced by what
  was kept. On up to 5,200, the printed map agrees with each entry that wasn't set aside, and has
  each device that wasn't left off. Which devices are said to have moved is tested too.
- **With a switch moved,** on branches of 10,500 and 52,000 devices: the run ends in time, each
  device that was set aside is behind its real ports, and the map is the real wiring unless a stale
  entry conflicted with nothing. A sample of the conflicts is fed back in, whole and without each
  entry.
- **With a file that's cut anywhere:** the warning comes just if it ends inside a line and isn't
  refused, and nothing else changes.
- **With `--check`:** a map has each checked device behind the port that really leads to it, and
  with no stale entry there's no conflict. That's against the real wiring, on small, odd and large
  branches of up to 52,000 devices. Each run only checks the map against the frames as collected.
- **On small branches:** the simulator, and that no round is sent once every cable is certain.
