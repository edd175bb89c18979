amal records amal:1, from entrance to corridor
amal records amal:2, from corridor to antechamber
amal records amal:3, from antechamber to annex
badr records badr:1, from burial to shrine
badr records badr:2, from burial to treasury
amal meets badr: 7 sent, 1 lost, amal gains 2, badr gains 2, badr still lacks 1
== badr: 7 scans in 3 unconnected groups, 0 loops over 10 mm
frame of annex
  scan             x      y    z  turns  placed from
  annex            0      0    0      0  -
  antechamber  -3500  -2600  900      1  annex (amal:3)
frame of burial
  scan         x      y  z  turns  placed from
  burial       0      0  0      0  -
  shrine    1200    900  0      2  burial (badr:1)
  treasury     0  -5200  0      3  burial (badr:2)
frame of corridor
  scan          x  y     z  turns  placed from
  corridor      0  0     0      0  -
  entrance  -4000  0  3100      0  corridor (amal:1)
carla records carla:1, from antechamber to burial
carla records carla:2, from antechamber to doorway
carla records carla:3, from doorway to treasury
amal meets carla: 6 sent, 0 lost, amal crashes and keeps 0, carla gains 2, amal still lacks 3, carla still lacks 3
amal meets carla: 21 sent, 6 lost, amal gains 3, carla gains 3
== amal: 8 scans in 1 group, 1 loop over 10 mm
frame of annex
  scan              x      y     z  turns  placed from
  annex             0      0     0      0  -
  antechamber   -3500  -2600   900      1  annex (amal:3)
  burial        -2800  -8700   -40      3  antechamber (carla:1)
  corridor     -12900  -2600  2800      0  antechamber (amal:2)
  doorway       -2610  -6700   900      3  antechamber (carla:2)
  entrance     -16900  -2600  5900      0  corridor (amal:1)
  shrine        -1900  -9900   -40      1  burial (badr:1)
  treasury      -8000  -8700   -40      2  burial (badr:2)
loop closed by carla:3 misses by 540 mm
  doorway (carla:3) treasury (badr:2) burial (carla:1) antechamber (carla:2) doorway
amal retracts carla:3
badr retracts badr:1
carla records carla:4, from doorway to treasury
all laptops sync by cable
end of script
== amal, badr, carla: 8 scans in 2 unconnected groups, 0 loops over 10 mm
frame of annex
  scan              x      y     z  turns  placed from
  annex             0      0     0      0  -
  antechamber   -3500  -2600   900      1  annex (amal:3)
  burial        -2800  -8700   -40      3  antechamber (carla:1)
  corridor     -12900  -2600  2800      0  antechamber (amal:2)
  doorway       -2610  -6700   900      3  antechamber (carla:2)
  entrance     -16900  -2600  5900      0  corridor (amal:1)
  treasury      -8000  -8700   -40      2  burial (badr:2)
frame of shrine
  scan    x  y  z  turns  placed from
  shrine  0  0  0      0  -
