# The flute speeds up while the cello slows down, and then they trade back. The tape never bends.
title Crossing

part Flute
  bars 1-20   4/4
  bars 21-28  7/8
  bars 29-32  4/4 rest
  bars 33-50  3/4
  tempo 1     60
  accel 5-16  to 120
  rit 33-44   to 60
  cue 1       breath tone
  cue 7.3     flutter
  cue 17      fff
  cue 21      key clicks
  cue 29      take alto flute
  cue 33      dolce
  cue 48      al niente

part Cello
  bars 1-22   4/4
  bars 23-34  6/8
  bars 35-48  5/4
  tempo 1     120
  rit 9-20    to 60
  tempo 23    3/8=59.9
  accel 35-42 to 110.7
  cue 1       pizz.
  cue 9       arco, sul pont.
  cue 23      col legno
  cue 35      ord.
  cue 46      harmonics

part Tape
  bars 1-60   3/4
  tempo 1     90
  cue 0:03    U-Bahn doors
  cue 0:31.5  sine sweep
  cue 1:10    bells
  cue 1:52    fade out
