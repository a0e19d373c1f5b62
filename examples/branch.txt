# What the switches have learned. This is all that the mapper starts with.
table core 1 server
table core 2 atm-1 atm-2
table core 10 till-1 till-2 printer
table counter 24 server
table counter 1 till-1
table counter 2 till-2

# How the branch is really cabled. Only the simulated switches use these lines.
hub riser cupboard
cable core 1 server
cable core 2 cupboard
cable cupboard atm-1
cable cupboard atm-2
cable core 10 riser
cable riser printer
cable riser counter 24
cable counter 1 till-1
cable counter 2 till-2
