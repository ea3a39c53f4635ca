# Notes

## Open questions
- The spec has one last pouch, and also later visits. Here an unfinished rescue carries on where it
  stopped. After dinner, the next visit brings Ines's own attempt at the recipe, which bursts too.
- The spec doesn't say how much "forget" covers. When in doubt she forgets too much: every line
  that shares a telling word with the request goes, whole.

## Rules that must always hold
1. No soup ever vanishes. Whatever is missing from the pouch can be found somewhere aboard.
2. She only catches a drop while she's quietly listening to me, and a longer answer never does worse.
3. She quotes only what I really typed, even on a later visit.
4. What I ask her to forget is gone: from her talk, from the drops' names and from the disk.
5. Every drop she rescues is named after something I said.
6. When she can't follow me she says so kindly, and nothing I type breaks the program.
7. Sooner or later she asks me to tell her something, and answering always gets us to dinner.
