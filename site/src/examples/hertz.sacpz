* A made-up station, with a new 120 s sensor.
* NETWORK     : XX
* STATION     : POS1
* LOCATION    : 00
* CHANNEL     : HHZ
* START       : 2026-11-14T03:00:00
* INPUT UNIT  : M
* OUTPUT UNIT : COUNTS
* INSTGAIN    : 1.500000e+03 (M/S)
* SENSITIVITY : 6.000000e+08 (M/S)
* A0          : 2.304260e+06
ZEROS 3
POLES 5
  -3.701000e-02  +3.701000e-02
  -3.701000e-02  -3.701000e-02
  -5.026500e+02  +0.000000e+00
  -1.005310e+03  +0.000000e+00
  -1.130970e+03  +0.000000e+00
CONSTANT 1.382556e+15
