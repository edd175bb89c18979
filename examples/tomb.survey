laptops amal badr carla

# Amal works down from the entrance, and Badr starts in the burial chamber.
#    laptop from        to              x      y      z  turns
link amal   entrance    corridor     4000      0  -3100  0
link amal   corridor    antechamber  9400      0  -1900  1
link amal   antechamber annex        2600  -3500   -900  3
link badr   burial      shrine       1200    900      0  2
link badr   burial      treasury        0  -5200      0  3

# They pass in the corridor. A message is lost, and their scans don't connect yet.
meet amal badr for 7 lose 5
show badr

# Carla joins the two groups, and measures a side route, where she types 5930 for 5390.
link carla  antechamber burial      -6100   -700   -940  2
link carla  antechamber doorway     -4100   -890      0  2
link carla  doorway     treasury     2000  -5930   -940  3

# Amal's battery dies during the first try. The second works, over a poor radio.
meet amal carla for 6 crash amal
faults loss 30 delay 10 repeat 10
meet amal carla
show amal

# Amal retracts the wrong link. Badr, who hasn't heard of any of this, retracts one of his.
retract amal carla:3
retract badr badr:1

# Carla measures again, and that evening they all meet at camp.
link carla  doorway     treasury     2003  -5394   -940  3
sync
