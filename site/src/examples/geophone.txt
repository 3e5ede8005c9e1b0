Natural frequency: 1 Hz
Damping: 0.6
Sensor gain: 170 V/(m/s)
Digitizer gain: 400000 counts/V
Total sensitivity: 6.8e7 counts/(m/s)
