Name: A 30 s sensor, from its datasheet
Zeros (Hz): 0, 0
Poles (Hz): -0.02356 ± 0.02356j
  -80, -160, -180
Normalization factor: 2304000 at 1 Hz
Sensor gain: 2000 V/(m/s)
Digitizer gain: 2.5 µV/count
Total sensitivity: 8e8 counts/(m/s)
