# Notes

## Rules that must always hold

### The map
1. The printed map agrees with every table entry that was collected, before or after a test frame.
   The one exception is the file's entries for an address that's in a `Set aside` line.
2. The map is one tree, with at most one cable in each port. Every device is on it once, or is in
   the `Left off` line, and never both.
3. A cable is marked certain only if every tree that agrees with the entries has that cable. Every
   entry is believed, stale or not, until its address is set aside. With `--keep-going`, the trees
   are those of the devices on the map.
4. If no entry is stale, there's no conflict, whichever devices are checked. Given enough test
   frames, the map is then the real wiring and every cable is certain.
5. A hub on the map stands for one or more, and a cable may hide a repeater, which is a hub with
   only two cables. No table can tell those apart, so in rules 3 and 4 they count as the same tree.
6. On any map that's printed, every switch has each checked device behind the port that really
   leads to it. With `cable` lines and frames to spare, that also goes for each device that was set
   aside.

### Test frames
7. Any switch or host can be asked for a test frame, which is one broadcast. Frames are sent at just
   these times:
   - First, from each device that `--check` names, even if its cable is certain or the tables
     conflict. They're one round, in the order given.
   - Then, to settle doubt. That stops with the round that makes every cable certain.
   - When testing would otherwise end, from each device that was set aside and hasn't sent one, even
     if every cable is certain. They're one round, in the order of rule 12, and the run then goes
     on. If the limit leaves room for only some, the first ones go.
8. No device is asked twice, and the user's limit on frames is kept. That covers all the frames of a
   run, however many conflicts it meets.

### Conflicts
9. Tables are only called contradictory if no tree agrees with them, and the entries that are shown
   are enough to rule out every tree. Unless the conflict says that the retries ran out, it needs
   each of them: leave any one out, and some tree agrees with the rest.
10. With `--keep-going`, a conflict sets aside the address of each of its entries from the file, and
    nobody else. The run goes on as if the file had named the same devices, but had no entry for
    those addresses. Entries from test frames are never dropped, and the retries start afresh. No
    device is set aside twice, so if only K devices have stale entries, at most K conflicts are
    printed.
11. With `--keep-going`, a host is left off just if it has no entry when testing ends, and the file
    has a switch. The map and the lines under it are then those of a branch without that host.

### Names and the file
12. A switch's ports are printed in this order, whatever the order of the file's lines. That goes
    for the drawing, for `--list`, and for each switch's entries in a conflict.
    - A name is read as runs of the digits 0 to 9 and runs of other characters, and two names are
      compared run by run, from the left.
    - Two runs of digits go by value, however long. Two other runs go by character code, and one
      that begins the other comes first. Digits come before other characters.
    - A name whose runs end first comes first.
    - Names that still tie, such as `01` and `1`, are different ports, and go by character code over
      the whole name.
    - `?` is last.
13. Every word outside a comment is read whole, or the file is refused.
14. No map or conflict comes from a file with two devices whose names differ only by the case of A
    to Z, or by the invisible characters that README.md lists.
15. No map or conflict comes from input that ends inside a line, without a warning on standard
    error.

## Other rules
- The map is drawn from the first switch that the file declares, and hubs are numbered as they're
  drawn. A switch's cable toward the top is on the switch's own line, ahead of its other ports.
- A host has one cable. A device that's missing from a table may still be behind any of its ports,
  so a host that's in no table leaves every cable a guess until it sends a frame or is left off.
- A hub's cables are certain together or not at all, and a cable in a `?` port is always a guess.
- A forced cable is, rarely, marked as a guess.
- A guess prefers a switch's unused port to a new hub.
- With `--keep-going`, a branch is large if its switches times its devices come to over 4,096. Once
  a frame has been heard there, a conflict is made of frames' entries where it can be, so it may not
  be the one that's printed without `--keep-going`.
- A device that `--check` names more than once sends one frame, in the place where it's first named,
  and counts once toward `--max-frames`.
- A bad file is reported ahead of a bad `--check`. Then comes the first name that isn't a device's,
  then the lack of `cable` lines, and then too low a `--max-frames`.
- A conflict says that the retries ran out only if narrowing it down needed more than
  `--max-retries` allows. Needing exactly that many, even 0, isn't running out.
- An entry that both the file and a test frame give counts as the file's, so in a conflict it sets
  its address aside. From then on it's the frame's, and a later conflict marks it so.
- A sender has moved if a switch learned it on another port than any one of those that the file
  gives for that switch, dropped entries included. A switch never learns its own frame, so its own
  address in its table doesn't show that it moved.
- An address on two ports of one switch is a conflict, and so is a switch's own address in its
  table. That includes an entry that a test frame replaces.
- A name can't have a control character or any kind of space, such as a no-break one, and a port
  can't be called `?`.
- Two names that differ only in case are reported ahead of a malformed line that they may have
  caused, as `cable core 1 atm` is when the switch is `Core`.
- A CR or a form feed at either end of a line is ignored. Any other line break but LF, even in a
  comment, gets the file refused, so that two lines are never read as one.
- The warning for a cut file comes before the mapping begins, and so ahead of any message that the
  search gave up or that output was lost. A run that's refused with exit code 2 doesn't get it.
- The simulated switches forget nothing during a survey.
- The `cable` lines must make one tree of all the devices, or the file is refused. They needn't
  agree with the tables, which is how a stale entry is simulated.
