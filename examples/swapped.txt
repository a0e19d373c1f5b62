# The tills swapped ports after the table was collected.
table sw 1 atm
table sw 2 till-1
table sw 3 till-2

cable sw 1 atm
cable sw 2 till-2
cable sw 3 till-1
