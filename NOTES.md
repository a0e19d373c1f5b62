# Notes

## Open questions about the spec
- **What can a table say about hubs?** A hub with only two cables looks exactly like one cable, and
  hubs that are plugged into each other look exactly like one hub. Read strictly, no cable could
  ever be certain. So a hub on the map stands for one or more, and a cable may hide a repeater.
- **Who sends a test frame?** We assume that any listed device, switches included, can be asked to
  send one broadcast. A frame only teaches its sender's address, so a broadcast teaches the most.
- **Can an entry be stale?** Every entry is believed. A stale one is reported if it conflicts with
  others. If it doesn't, "certain" means that the entries force the cable, stale one included.

## Rules that must always hold
1. The printed map agrees with every table entry that was collected, before or after a test frame.
2. The map is one tree, with every device on it once and at most one cable in each port.
3. A cable is marked certain only if every tree that agrees with the entries has that cable.
4. Tables are only called contradictory if no tree agrees with them, and the entries that are shown
   are enough to rule out every tree.
5. Given enough test frames, the map is the real wiring and every cable is certain.
6. No frame is sent once nothing is in doubt, no device is asked twice, and the user's limit on
   frames is kept.
