# Made on the arena's desk, which has 600 channels.
group front = 1-4

cue 1 fade 3 "Dawn"
  front @ 80
  501-504 @ 30
cue 2
  2 @ 0
  600 @ full
cue 3
  501-504, 600 @ out
