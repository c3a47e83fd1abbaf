Cues
  0  started at tick 25   done at tick 151
  1  started at tick 200  done at tick 200
  2  started at tick 275  done at tick 275
  3  started at tick 400  MISSED: the flyer was too high
  4  started at tick 425  done at tick 611
  5  started at tick 600  done at tick 722
  6  started at tick 747  done at tick 1168
  7  started at tick 1168 done at tick 1168
  8  never started        not needed
  9  never started        not needed
Events
  tick   25  the rope comes taut at 0.0 m/s
  tick  280  the rope goes slack at 1.5 m/s
  tick  294  the rope comes taut at 1.5 m/s
  tick  732  the flyer lands at 3.4 m/s
  tick 1183  the climber lands at 3.2 m/s
HARD LANDINGS
  tick 1183  climber            3.15 m/s, over a limit of 2.50 m/s
Estimated peak loads
  tick  300  flyer's harness    1490 N of 3000 N
  tick  300  climber's harness  1386 N of 3000 N
  tick  275  ladder             2000 N of 5000 N
  tick  300  rope               1490 N of 4000 N
  tick  300  pulley 0           2070 N of 5000 N
  tick  300  pulley 1           1996 N of 1950 N
OVERLOADS
  tick  299  pulley 1           1987 N of 1950 N
  tick  300  pulley 1           1996 N of 1950 N
  tick  301  pulley 1           1980 N of 1950 N
