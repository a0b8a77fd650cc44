title Tuesday circuits
groups Red, Blue, Green, Gold

work 3m Warm-up jog
rest 30s

# Everyone visits each station, for two sets.
rounds 2 (last 1 optional)
  circuit Rower, Kettlebells, Box jumps, Ropes
    rounds 2
      work 30s
      rest 15s
  rest 1m Water break

ladder 5 (last 2 optional)
  work 20s +10s Burpees
  work up to 45s Shuttle run
  rest 20s

work 3m Stretch
