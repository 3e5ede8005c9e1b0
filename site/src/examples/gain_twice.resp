# A made-up station, with a 1 Hz seismometer on a volcano.
B050F03     Station:             KWAH
B050F16     Network:             XX
B052F03     Location:            00
B052F04     Channel:             EHZ
B052F22     Start date:          2026,318,03:00:00
#
B053F03     Transfer function type:  A
B053F04     Stage sequence number:   1
B053F05     Response in units:       M/S
B053F06     Response out units:      V
B053F07     A0 normalization factor: 1.0008
B053F08     Normalization frequency: 5
B053F09     Number of zeroes:        2
B053F14     Number of poles:         2
B053F10-13  0   0.000   0.000  0  0
B053F10-13  1   0.000   0.000  0  0
B053F15-18  0  -4.443   4.443  0  0
B053F15-18  1  -4.443  -4.443  0  0
B058F03     Stage sequence number:   1
B058F04     Gain:                    170
B058F05     Frequency of gain:       5 HZ
# The preamplifier
B058F03     Stage sequence number:   2
B058F04     Gain:                    32
B058F05     Frequency of gain:       5 HZ
# The digitizer
B054F03     Transfer function type:  D
B054F04     Stage sequence number:   3
B054F05     Response in units:       V
B054F06     Response out units:      COUNTS
B058F03     Stage sequence number:   3
B058F04     Gain:                    419430
B058F05     Frequency of gain:       5 HZ
# The whole chain
B058F03     Stage sequence number:   0
B058F04     Sensitivity:             7.29E+10
B058F05     Frequency of sensitivity: 5 HZ
