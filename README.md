# wiremap

wiremap works out how a branch office's switches are cabled, for a team that has lost the wiring
diagram. You give it the addresses that each switch has learned on each port. It prints the tree of
cables, including hubs that appear in no table, and marks each cable as certain or as a guess. Where
the tables leave doubt, it chooses the test frames that will settle it, and can send them through a
simulation of the branch. It never touches a real network.

## Mapping a branch
Build the program first:

    stet build -o tmp/wiremap

Its input is a *branch file*, which you can name or give on standard input. Each `table` line has a
switch, one of its ports, and the addresses that it has learned there. One address on one port is
called an *entry*.

    $ tmp/wiremap map <<END
    table core 1 server
    table core 2 atm-1 atm-2
    table core 10 till-1 till-2 printer
    table counter 24 server
    table counter 1 till-1
    table counter 2 till-2
    END
             core
    certain  ├─ 1 ── server
    certain  ├─ 2 ── (hub 1)
    certain  │     ├─── atm-1
    certain  │     └─── atm-2
    guess    └─ 10 ── 24 counter
    guess          ├─ 1 ── till-1
    guess          ├─ 2 ── till-2
    guess          └─ ? ── printer

    2 switches, 6 hosts and 1 hub, with 4 certain cables and 4 guesses.
    To settle more, send a broadcast from: printer

Each line is a cable, with the port at each end that's a switch. `?` is a port that no table names.
A switch's ports are in the order of its front panel, as in `Fa0/9`, `Fa0/10`, `Gi0/1`, with `?`
last. That order has no say in the cables, their marks, the test frames or a conflict's entries.

The two ATMs share a port, so there has to be a hub. The guesses are there because `counter` has
never heard from the printer, which could be anywhere behind port 10 of `core`.

A *test frame* is a broadcast from one device, which teaches every switch the way to it. To simulate
those, add `cable` lines that say how the branch is really wired. Only the simulation uses them,
and the map is still made from what the switches learn. examples/branch.txt has the tables above,
and their cables:

    $ tmp/wiremap map examples/branch.txt
    Sent 1 test frame, from: printer

             core
    certain  ├─ 1 ── server
    certain  ├─ 2 ── (hub 1)
    certain  │     ├─── atm-1
    certain  │     └─── atm-2
    certain  └─ 10 ── (hub 2)
    certain        ├─── 24 counter
    certain        │     ├─ 1 ── till-1
    certain        │     └─ 2 ── till-2
    certain        └─── printer

    2 switches, 6 hosts and 2 hubs, with 9 certain cables and 0 guesses.

If no tree agrees with the tables, as when a device has moved and left a *stale* entry behind, you
get no map. You get a *conflict*, which is a few entries that can't all be true:

    $ printf 'table a 1 b pc2\ntable a 2 pc1\ntable b 1 a\ntable b 2 pc1\n' | tmp/wiremap map
    No tree of cables agrees with all of these entries:
      table a 1 b
      table a 2 pc1
      table b 1 a
      table b 2 pc1

Each of those entries is needed for the conflict, unless a last line says that the retries ran out.

| Option | What it does |
|-|-|
| `--list` | Lists the cables instead of drawing a tree. |
| `--max-frames N` | Sends at most N test frames in the whole run. |
| `--max-retries N` | Gives up the search for a tree after N wrong guesses. The default is 10,000. |
| `--check NAME` | Sends a frame from this device first (see "Checking a device"). |
| `--keep-going` | Goes on to a map after a conflict (see "Mapping past conflicts"). |

The exit code is 0 for a map, 1 for a conflict, 2 for bad input, 3 if output was lost, and 4 if the
search gave up.

To try a larger branch, have `generate` make one up:

    $ tmp/wiremap generate --switches 200 --hosts 5000 | tmp/wiremap map | tail -1
    200 switches, 5,000 hosts and 225 hubs, with 5,424 certain cables and 0 guesses.

## The branch file
| Line | Meaning |
|-|-|
| `table SWITCH PORT ADDRESS...` | The switch has learned these addresses on this port. |
| `switch NAME...` | These are switches. It's only needed for one with no `table` line. |
| `host NAME...` | These are hosts. It's only needed for one that no other line names. |
| `cable END END` | A real cable. Each end is `SWITCH PORT`, a host or a hub. |
| `hub NAME...` | These are the hubs that `cable` lines name. |

A name is any word, such as `Gi0/1` or a MAC address, and a device's name is its address. `#` begins
a comment only at the start of a word, so `till#3` is one name, and `till #3` is `till` and a
comment. Spaces and tabs separate words, and lines end with LF or CR LF.

The `cable` lines are optional. Without them there's no simulation, so no frames are sent.

One device under two spellings could hide a conflict, so the file is refused if:
- Two switches, hosts or hubs have names that differ only in the case of A to Z, as `AA:01` and
  `aa:01` do. Ports are compared exactly, so `A` and `a` are two ports.
- A word outside a comment has one of the invisible characters U+00AD, U+200B to U+200D, U+2060 to
  U+2064, or U+FEFF. The file may still begin with a byte order mark.

## Before you pull a "certain" cable
"Certain" means that the entries force the cable. That has limits:
- **A hub on the map may be several,** plugged into each other. The cables between them aren't
  shown, and two cables that are drawn to one hub may end at different boxes.
- **A cable may hide a repeater,** or a hub with only two cables, so it may really be several cables
  in a row. If that hub also serves a device that the file doesn't name, pulling the cable can cut
  that device off too.
- **Every entry is believed.** A stale one, such as that of a till which has since moved to another
  port, is only reported if it conflicts with other entries. If it doesn't, a cable can be marked
  certain and be wrong. So collect fresh tables first, or check the device on the cable.
- **Names that only look alike are different devices,** such as `aa:01` and `aa-01`, `É` and `é`, or
  a Latin and a Cyrillic letter. They can hide a conflict, so spell each device one way.
- **A file that was cut off may still be mapped.** If it ends inside a line, you get a warning on
  standard error, and the same output and exit code. If it was cut just after a line break, you get
  no warning.

The next two sections give the further limits of `--check` and `--keep-going`.

## Checking a device
`--check NAME` has a switch or a host send a test frame, even if its cable is certain or the tables
already conflict. If a switch learns it on another port than the file gives, that's a conflict. Here
two tills have swapped ports:

    $ tmp/wiremap map --check till-1 examples/swapped.txt
    Sent 1 test frame, from: till-1

    No tree of cables agrees with all of these entries:
      table sw 2 till-1
      table sw 3 till-1  # learned from a test frame

Repeat it to check several devices. Their frames go out first, in the order given, and more follow
if doubt remains. Without `--keep-going`, only one conflict is printed, which may be about other
devices. With it, a checked device that's found elsewhere is set aside, placed by its frame, and
named as moved.

**Other devices' entries are still believed.** So checking just one of the swapped tills puts both
on a hub that isn't there. Adding `--check till-2` gives the real map.

    $ tmp/wiremap map --keep-going --list --check till-1 examples/swapped.txt | tail -7
    certain  sw 1 -- atm
    certain  sw 3 -- (hub 1)
    certain  (hub 1) -- till-1
    certain  (hub 1) -- till-2

    1 switch, 3 hosts and 1 hub, with 4 certain cables and 0 guesses.
    Test frames show that these have moved: till-1

A switch doesn't learn its own frame, so for a cable between two switches, check both.

The program exits with 2, and sends nothing, if a name isn't exactly that of a switch or a host, if
the file has no `cable` lines, or if `--max-frames` is less than the number of devices to check.

## Mapping past conflicts
With `--keep-going`, a conflict doesn't end the run. A conflict can't show which entry is stale, so
each address in its entries from the file is *set aside*: the file's entries for that address are
dropped from every table. Before testing ends, the device is asked for a test frame, whose entries
are never dropped. A host that still has no entry then is left off the map, unless the file has no
switch.

    $ printf 'table sw 1 atm\ntable sw 2 till\ntable sw 3 till\n' | tmp/wiremap map --keep-going
    No tree of cables agrees with all of these entries:
      table sw 2 till
      table sw 3 till
    Set aside: till

             sw
    certain  └─ 1 ── atm

    1 switch, 1 host and 0 hubs, with 1 certain cable and 0 guesses.
    Left off the map: till

If a switch learns a sender on another port than one that the file gives, a last line names it:

    Test frames show that these have moved: till

The exit code is 1 if there was a conflict, and otherwise 0, even with hosts left off. If the search
gives up, the conflicts so far are still printed. Read the map with these limits in mind:
- **Devices that never moved may be set aside too,** and dozens of them if a conflict is long. A
  host that's in every table, such as the server, is often set aside though it never moved.
- **When a switch has moved, the hosts behind it may be named as moved, and not the switch.** So one
  changed cable can read as hundreds of moved hosts.
- **A conflict whose retries ran out can set aside far more than dozens.** One left 1,637 of 3,768
  hosts off the map, and 18 with a higher `--max-retries`.
- **A switch that's set aside and can't send a frame may still be drawn wrongly, as certain.**
  That's with no `cable` lines, or once `--max-frames` is used up.
- **A stale entry that conflicts with nothing is still believed.** That includes one whose conflict
  went away when another device was set aside.
- **"Certain" speaks only of the entries that were kept and the devices on the map.** So a host
  that's left off may hang on a certain cable.

## Speed
These times are from `slow/time.py tmp/wiremap`, on four cores of a shared machine.

| Generated branch, with a fifth of the entries aged out | Test frames | With them | Tables alone |
|-|-:|-:|-:|
| 200 switches and 5,000 hosts | 1,020 | 8 ms, in 5 MB | 7 ms, in 5 MB |
| 1,000 switches and 20,000 hosts | 4,256 | 29 ms, in 12 MB | 19 ms, in 10 MB |
| 2,000 switches and 50,000 hosts | 10,635 | 65 ms, in 25 MB | 53 ms, in 19 MB |
| 2,000 switches and 5,000 hosts | 1,967 | 78 ms, in 13 MB | 164 ms, in 12 MB |

Most of those frames can't be avoided: if a host's own switch has forgotten it, only a frame from
that host shows which port it's in. Thin tables take more frames, but however thin they are, the
branch of 50,000 hosts takes under 40 MB and up to 2 s (`slow/memory.py tmp/wiremap`). Checking all
of its devices takes 0.2 s and 55 MB.

Some inputs take much longer:
- **No frame can be sent, and no address is in every table.** Finding a tree is then NP-hard, and
  takes a search. That's usually quick, but took about 6 s for 3,000 switches with thin tables, and
  40 s for a chain of 600. Narrowing a conflict down searches too, and if its retries run out, it
  can list hundreds of entries where 33 would do. One broadcast from any device makes the search
  needless.
- **`--keep-going` meets many conflicts.** On the branch of 50,000 hosts, 20 moved hosts take under
  a second once a frame has been heard, but about 10 s with no `cable` lines. A moved switch takes
  1.6 s with 468 hosts behind it, and 16 s and 610 MB with about 15,000. A row of 200 switches with
  thin tables has long conflicts, and has taken up to 35 s.

Memory also grows if hundreds of switches share one hub, or if the frames all come from one part of
the branch, as when `--max-frames` stops a survey of empty tables halfway.

## What's proved and what's tested
The proofs begin at the tables in memory, and end at the map and its marks (`Chart.follows_from` in
src/chart.stet). They take every entry as true, stale or not. With `--keep-going`, they're about the
entries and the devices that were kept.

### The map
Every run checks that its map is one tree, with each device once and at most one cable in a port,
and that it agrees with every entry, from the file or from a test frame. If a check fails, the
program panics and prints no map. It's proved that no map skips those checks, and that the check of
the entries passes a map just when, for each entry, the way from the switch to the address is
through that entry's port.

### "Certain"
| The map | What stands behind its certain cables |
|-|-|
| No test frame was heard | **Proved:** each switch on the cable, or on its hub, has every device behind the same port in every tree that agrees with the tables. |
| Frames were heard, and every cable is certain | **Checked on every run,** by the audit below. It's proved that if that passes, every tree that agrees with the entries has every device behind the same port of every switch. |
| Frames were heard, and guesses are left, as with a low `--max-frames` | **Partly checked,** by the same audit, and otherwise only tested. |

The audit (src/audit.stet) makes sure that a switch with a certain cable has seen something at or
beyond each of its neighbors, and that two switches on a certain cable couldn't be swapped. On a map
with guesses, it wouldn't notice that a device further off could move.

Both proofs are about ports. That the same ports mean the same cable, within the limits under
"Before you pull a certain cable", is only tested. So is that forced cables do get marked, and that
the audit passes right marks.

### Also proved
- No device is asked for a frame twice, the limit on frames is kept over the whole run, and the list
  of senders has exactly the devices that were asked.
- Recording new frames never changes the earlier ones.
- If `--check` isn't refused, it picks just the named devices, each once, and they fit in the limit
  on frames. The mapper asks all of such a list first and in order, even if the run ends in a
  conflict.
- With `--keep-going`, no device is set aside twice, and if there's a map with frames to spare, each
  one that was set aside has been asked for a frame. The devices that are left off are just the
  hosts with no entry left, if there's a switch, and the map has as many devices as remain.
- Finding, adding and removing the numbers in a span of a bit set, and the transpose of a bit
  matrix, give the right bits at any size.

### Only tested
No proof stands behind these:
- The file is read or refused rightly, the options are passed on, and what was found is printed.
- There's a map when there should be, and a conflict is real and needs each of its entries. The
  search may also give up on tables that do have a tree.
- What the switches learn from a frame is recorded rightly and never lost. Few frames are sent, and
  enough of them reveal the real wiring.
- No good `--check` is refused, and the checks keep the command line's order.
- `--keep-going` drops the right entries, keeps the right devices, sends its frames in the right
  order, and names the right devices as moved.
- A device that was checked, or that sent a frame after it was set aside, is drawn behind its real
  ports.

The tests have worked examples, and they also compare the program with answers that are found
another way:

| The answer comes from | On branches of up to |
|-|-|
| A list of every possible tree (src/model.tests) | 6 devices |
| A slow search for a tree that agrees with a conflict (src/conflict.tests), or a search for one that lacks a certain cable (src/rivals.tests) | about 135 switches |
| The mapper as it was before it was tuned (src/plain), on good, odd and damaged files | 140 switches, or 12 with `--keep-going` or `--check` |
| The file's own entries and cables, against which the printed map is read back (src/readback.tests and test/) | 52,000 devices |

## Working on it
src/main.stet reads the file (src/input.stet), has src/mapper.stet map it, and prints the outcome
(src/report.stet). The mapper sends the checks, and then runs a survey (src/survey.stet), which maps
the branch in rounds of test frames. With `--keep-going`, src/triage.stet resumes that survey after
each conflict. Every frame goes through src/tester.stet. The tests of the whole command are in
src/command, and NOTES.md has the rules that a change must keep.

To prove the claims and run all the tests:

    stet prove --thorough
    stet test --thorough --scripts
