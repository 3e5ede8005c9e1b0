Natural frequency: 1 Hz
Damping: 0.6
Sensor gain: 170 V/(m/s)
Digitizer gain: 400000 counts/V
