title Short circuit
groups Red, Blue

work 1m Warm-up
rounds 2 (last 1 optional)
  circuit Rower, Bike
    work 45s
    rest 15s
work 1m Stretch
