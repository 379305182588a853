# Notes

## Open questions
- SPEC.md doesn't say which effects are "named as important". Here they are all of the settings, and
  the pairs that the members suspect.
- SPEC.md speaks of twelve settings in 32 trials. Other sizes work too. A mask has 16 bits, so the
  number of trials is a power of two from 2 to 65,536.

## Rules that must always hold
1. Each setting is high in exactly half of the trials.
2. Every pair of settings shows all four combinations equally often.
3. Effects that we named as important never share a mask.
4. Every estimate lists all the other settings and pairs that it could be confused with, and no more.
5. An estimate is the mean result where its effect is high, less the mean where it's low, whatever
   order we ran the trials in.
6. We're never told that a study is impossible when some assignment would do.
7. A run sheet with a missing, repeated or altered trial is refused, and never ranked.
