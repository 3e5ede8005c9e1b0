Name: A 30 s sensor, retyped in a hurry
Zeros (rad/s): 0, 0
Poles (rad/s):
  -0.148 + 0.148j
  -0.148 - 0.184j
  502.65
  -1005.31
  -1130.97
Normalization factor: 5.715e8 at 1 Hz
Sensor gain: 2000 V/(m/s)
Digitizer gain: 400000 counts/V
