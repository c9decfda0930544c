Seam 4: 1000 mm long in 25 mm plate, root face 1.5 mm, gap 4 ± 2 mm, bevels 25 ± 5°
Beads 16 to 22 mm², layers 1.5 to 6.5 mm thick (3 preferred), cap 1.5 to 3 mm high

Beads per station (L1 is the root layer, and * marks a breakpoint)
station     at mm  gap mm  left °  right °  L1   L2   L3   L4   L5   L6   L7   L8   L9   beads  least mm²  most mm²  cap mm
      0     0.000   4.881   21.88    21.94   1    1    1    2    2    3    3    4    3      20      17.79     22.00   1.500
      1    50.000   4.536   21.65    21.76   1    1    1    2    2    3    3    4    3      20      17.30     21.24   1.500
      2   100.000   3.864   22.14    21.75   1    1    1    2    2    3    3    4    3      20      16.73     20.52   1.500
      3   150.000   3.079   23.50    22.44   1    1    1    2    2    3    3    4    3      20      16.00     20.69   1.500
      4   200.000   2.464   25.13    23.45   1    1    1    2    2    3    3    4    3      20      16.00     21.29   1.500
      5   250.000   2.221   25.67    24.20   1    1    1    2    2    3    3    4    3      20      16.00     21.64   1.500
      6   300.000   2.318   24.81    24.45   1    1    1    2    2    3    3    4    3      20      16.00     21.46   1.500
      7   350.000   2.511   23.58    24.27   1    1    1    2    2    3    3    4    3      20      16.00     21.01   1.500
      8   400.000   2.661   23.08    23.46   1    1    1    2    2    3    3    4    3      20      16.00     20.57   1.500
      9   450.000   2.875   23.20    22.36   1    1    1    2    2    3    3    4    3      20      16.00     20.34   1.500
     10   500.000   3.142   23.44    21.96   1    1    1    2    2    3    3    4    3      20      16.00     20.51   1.500
     11   550.000   3.405   24.16    22.85   1    1    1    2    2    3    3    4    4*     21      16.09     17.78   1.500
     12   600.000   3.836   25.73    24.25   1    1    1    2    2    3    3    4    4      21      17.37     19.35   1.500
     13   650.000   4.497   27.62    25.41   1    1    1    2    2    4*   3    5*   4      23      16.00     21.76   1.500
     14   700.000   5.138   28.86    26.63   1    1    1    2    2    4    4*   5    4      24      16.49     22.00   1.500
     15   750.000   5.535   29.13    27.84   1    1    1    2    2    4    4    5    4      24      17.56     22.00   1.500
     16   800.000   5.646   28.86    28.31   1    1    1    2    2    4    4    5    4      24      17.69     22.00   1.500
     17   850.000   5.383   28.45    27.76   1    1    1    2    2    4    4    5    4      24      17.24     22.00   1.500
     18   900.000   4.827   27.39    26.51   1    1    1    2    2    3*   3*   4*   4      21      19.38     22.00   1.500
     19   950.000   4.381   25.49    25.16   1    1    1    2    2    3    3    4    4      21      17.97     21.11   1.500
     20  1000.000   4.421   23.66    24.16   1    1    1    2    2    3    3    4    4      21      17.05     21.07   1.500

Breakpoints
layer  station    at mm  from  to  surface
   L6       13  650.000     3   4    flush
   L6       18  900.000     4   3    flush
   L7       14  700.000     3   4    flush
   L7       18  900.000     4   3    flush
   L8       13  650.000     4   5    flush
   L8       18  900.000     5   4    flush
   L9       11  550.000     3   4    flush
