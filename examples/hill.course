# A short score course on a hill. Climbing is slower than coming down.
limit 30:00
penalty 3

start Start
finish Finish

control Bridge 10
control Boulder 20
control Summit 50
control Marsh 15

to            Start  Bridge  Boulder  Summit  Marsh  Finish
from Start        -    3:10     7:40   16:00   6:30    1:00
from Bridge    3:00       -     5:20   13:30   5:10    3:20
from Boulder   5:10    3:40        -    8:45   7:00    5:30
from Summit    9:30    7:50     4:30       -   9:40    9:10
from Marsh     6:50    5:30     9:20   17:10      -    6:20
from Finish    1:00    3:30     8:00   16:20   6:00       -
