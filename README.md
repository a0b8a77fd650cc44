# Workout Interval Clock

A large exercise timer for the terminal.
