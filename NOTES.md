# Notes

## Open questions
- **Who owns 20 in "10–20, 20–30" when no label gives a hint?** The spec doesn't say. The higher
  band does, the choice is listed as a default, and the caller can ask for the lower one.
- **Are "65+" and "up to 10" stated outright?** "65+" is taken to be, as "at least 65". "Up to 10"
  isn't, since people use it both ways, so it gives 10 away to "10 or more".
- **Are "up to 1 kg, up to 2 kg" tiers, each starting where the last one ends?** They're read as
  written, so they overlap. Reading them as tiers would pick one of two overlapping bands.
- **Should units be converted, as in "500 g–1 kg"?** The spec only speaks of spreading them, and the
  step has no unit, so labels in different units are refused.

## Rules that must always hold
1. A bound that my label states outright, such as "at least" or "less than", is never overridden.
2. A value that two bands hold is never given to just one of them.
3. An endpoint that two neighbors share goes to exactly one of them, unless both state otherwise.
4. Every gap and overlap is listed, and none is made up. They're judged at my step, so 18–24 and
   25–34 leave no gap for whole numbers, and do leave one for finer steps.
5. Every choice that was inferred for me is listed.
6. My numbers are never rounded, and a label that can't be understood is refused.
