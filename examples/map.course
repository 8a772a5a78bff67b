# A course whose legs are worked out from the map.
limit 25:00
penalty 3

start Start
finish Finish

control Bridge 10
control Summit 50
control Marsh 20

pace 7:00
climb 10

#           east  north  height
at Start       0      0     100
at Bridge    300    400      95
at Summit    600   1100     160
at Marsh    -250    700      90
at Finish    100    -50     102

# These two were timed on foot.
leg Summit Finish 6:40
leg Start Marsh 8:00
