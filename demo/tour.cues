# Two groups share channels 5 and 6.
group front = 1-6
group side = 5-8, 12

cue 1 fade 3 "Dawn"
  front @ 80
  side @ 30
cue 2.5 fade 1/4.5
  3 @ out
  20 @ full
cue 3 "Blackout"
  1-24 @ 0
