* A made-up station, converted by hand.
* NETWORK     : XX
* STATION     : POS2
* CHANNEL     : BHZ
* INPUT UNIT  : M
* INSTGAIN    : 1.201000e+03 (M/S)
* SENSITIVITY : 4.804000e+08 (M/S)
* A0          : 3.080000e+05
ZEROS 5
     0.0       0.0
     0.0       0.0
   -90.0       0.0
  -160.7       0.0
 -3108.0       0.0
POLES 7
    -0.03852   0.03658
    -0.03852  -0.03658
  -178.0       0.0
  -135.0     160.0
  -135.0    -160.0
  -671.0    1154.0
  -671.0   -1154.0
CONSTANT 1.479632e+14
