# Notes

## Open questions about the spec
- **Which rests are "required"?** Taken to be every rest, except one that's part of an optional round, which goes when that round does. Keeping it would leave part of a round behind. A rest that has to survive trimming belongs outside the optional rounds.
- **What if the required rounds alone don't fit?** They're all run in full, and the screen says how late the class will end.
- **What does "staggers" mean?** Taken to be that each group starts at a different station, and all of them move on together. If there are more groups than stations, the spare groups wait their turn.
- **Which is "the following rest" if more work comes first?** The next rest that's run. If there isn't one, the class ends that much sooner.

## Rules that must always hold
1. Trimming takes away only whole optional rounds, and never one that we've begun.
2. A rest is never shorter than I wrote it.
3. If dropping optional rounds can get us out by my finishing time, it does, and it drops none that there's time for.
4. No two groups are sent to the same station at once.
5. Work, rest and paused seconds add up exactly to the time elapsed.
6. Every second that we save by finishing early goes to the following rest.
7. The record says what we really did, and never replaces another class's record.
