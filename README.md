# wiremap

Works out how a branch office's switches are cabled, from the addresses that they've learned on each
port. It finds hidden hubs, and where the tables leave doubt, it sends test frames through a
simulation of the branch.

    $ stet build -o tmp/wiremap
    $ tmp/wiremap map examples/branch.txt
    Sent 1 test frame, from: printer

             core
    certain  ├─ 1 ── server
    certain  ├─ 2 ── (hub 1)
    certain  │     ├─── atm-1
    certain  │     └─── atm-2
    certain  └─ 10 ── (hub 2)
    certain        ├─── 24 counter
    certain        │     ├─ 1 ── till-1
    certain        │     └─ 2 ── till-2
    certain        └─── printer

    2 switches, 6 hosts and 2 hubs, with 9 certain cables and 0 guesses.

Each line is a cable, with the port at each end that's a switch. `?` is a port that no table names.
A switch's ports are in the order of its front panel, with the numbers in their names going by
value: `Fa0/9`, `Fa0/10`, `Gi0/1`, and `?` last. NOTES.md has the whole rule.

With no test frames, part of the same map is guessed, and it says which frames would help:

    $ tmp/wiremap map --list --max-frames 0 examples/branch.txt
    certain  core 1 -- server
    certain  core 2 -- (hub 1)
    certain  (hub 1) -- atm-1
    certain  (hub 1) -- atm-2
    guess    core 10 -- counter 24
    guess    counter 1 -- till-1
    guess    counter 2 -- till-2
    guess    counter ? -- printer

    2 switches, 6 hosts and 1 hub, with 4 certain cables and 4 guesses.
    To settle more, send a broadcast from: printer

Tables that no tree agrees with are narrowed down to the entries that conflict:

    $ printf 'table a 1 b pc2\ntable a 2 pc1\ntable b 1 a\ntable b 2 pc1\n' | tmp/wiremap map
    No tree of cables agrees with all of these entries:
      table a 1 b
      table a 2 pc1
      table b 1 a
      table b 2 pc1

`generate` makes up a branch of any size:

    $ tmp/wiremap generate --switches 200 --hosts 5000 | tmp/wiremap map | tail -1
    200 switches, 5,000 hosts and 225 hubs, with 5,424 certain cables and 0 guesses.

It exits with 0 for a map, 1 for a conflict, 2 for bad input, 3 if output was lost, and 4 if it gave
up (see Speed).

## Before you pull a "certain" cable
"Certain" means that the table entries force the cable. That has limits:
- **A hub on the map may be several,** plugged into each other. The cables between them aren't
  shown, and two cables that are drawn to one hub may end at different boxes.
- **A cable may hide a repeater,** or a hub with only two cables, so it may really be several cables
  in a row. If that hub also serves a device that the file doesn't name, pulling the cable can cut
  that device off too.
- **Every entry is believed.** A stale one, such as that of a till which has since moved to another
  port, is only reported if it conflicts with other entries. If it doesn't, a cable can be marked
  certain and be wrong. No test frame is sent just to check an entry, so collect fresh tables first.

## The branch file
| Line | Meaning |
|-|-|
| `table SWITCH PORT ADDRESS...` | The switch has learned these addresses on this port. |
| `switch NAME...` | These are switches. It's only needed for one with no `table` line. |
| `host NAME...` | These are hosts. It's only needed for one that no other line names. |
| `cable END END` | A real cable. Each end is `SWITCH PORT`, a host or a hub. |
| `hub NAME...` | These are the hubs that `cable` lines name. |

A name is any word, such as `Gi0/1` or a MAC address, and a device's name is its address. `#` begins
a comment. The `cable` lines are optional, and are hidden from the mapper. Without them there's no
simulation, so no frames are sent.

## Speed
| Generated branch, with a fifth of the entries aged out | Test frames | With them | Tables alone |
|-|-:|-:|-:|
| 200 switches and 5,000 hosts | 1,020 | 8 ms, in 5 MB | 7 ms, in 5 MB |
| 1,000 switches and 20,000 hosts | 4,256 | 29 ms, in 12 MB | 19 ms, in 10 MB |
| 2,000 switches and 50,000 hosts | 10,635 | 65 ms, in 25 MB | 53 ms, in 19 MB |
| 2,000 switches and 5,000 hosts | 1,967 | 78 ms, in 13 MB | 164 ms, in 12 MB |

The frames are for seed 1. The rest is from `slow/time.py tmp/wiremap`, over three seeds, on four
cores of a shared machine. With nothing aged out, the first branch takes 34 frames.

Most of those frames can't be avoided: if a host's own switch has forgotten it, only a frame from
that host shows which port it's in.

If no frame can be sent and no address is in every table, finding a tree is NP-hard, and takes a
search. That's usually quick, but took 3 s for 3,000 switches with thin tables, and can take far
longer for a chain of hundreds. It gives up after `--max-retries` wrong guesses. One broadcast from
any device makes the search needless.

Only the first round reads every entry. It leaves a digest of the few that imply the rest
(src/digest.stet), and later rounds work with just the devices that are still in doubt.

## What's proved and what's tested
- **Checked on every run:** the printed map is one tree that has each device once, and it agrees
  with every entry collected. It's proved that if a map passes the check of the file's tables, then
  following its cables from a switch to an address leaves by the port that the table gives. The
  check of the entries from test frames is only tested, and so is that a good map passes both.
- **Proved:** a survey never sends more frames than its limit, and never drops or changes what it
  has collected. Collecting a frame's entries is only tested.
- **Tested against the plain version** in src/plain, which is the mapper before it was tuned: the
  same output and exit code, on generated, odd and damaged files of up to 140 switches.
- **Tested against a list of every possible tree,** on branches of up to six devices: a tree is
  found just when there is one, a certain cable is in every tree that agrees with the entries, a
  conflict rules out every tree and needs each of its entries, and enough frames reveal the real
  wiring.
- **Tested against the real wiring** of generated branches, of up to 10,500 devices: the printed map
  agrees with the tables, certain cables are real, and few frames are sent. With 52,000 devices and
  test frames, the map is the real wiring.
- **Tested against a slow model of the rule,** on made-up names in shuffled files: the order of a
  switch's ports in the drawing, in the list and in a conflict. It's also tested that reversing
  that order changes no cable, mark, test frame or entry of a conflict.
- Reading the file into tables, printing the map and the simulator are only tested.
