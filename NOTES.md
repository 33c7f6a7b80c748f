# Notes

## Open questions
- **Which way does the sun compass's dial run?** SPEC.md doesn't say. The shadow angle is taken to
  run clockwise from the shadow to the core's direction, as on a Pomeroy orienter, whose dial is
  numbered counterclockwise. For a dial that's numbered clockwise, enter 360 minus the reading.
- **Should a reading that the sun can't have given be rejected?** The time and place may put the sun
  below the horizon, or almost overhead. SPEC.md accepts a core *exactly* when it's within
  tolerance, so such a core is judged like any other, and can enter the mean. Its row has a warning.
- **Is a declination an azimuth?** It's treated as one, so the mean is printed from 0 up to 360, and
  then as degrees east or west: `356.50 (3.50 W)`.

## Rules that must always hold
1. Every azimuth that I'm shown is at least 0 and less than 360, even after rounding.
2. A disagreement is the smaller angle between the two azimuths, and never above 180.
3. A core is accepted exactly when its disagreement is within the tolerance.
4. Only accepted cores enter the mean declination.
5. The sun is placed by universal time, so the zone that my watch was set to makes no difference.
6. What I save in the editor isn't lost, even if it has mistakes, and doesn't overwrite a change
   that someone else made meanwhile.
7. A line that can't be understood is pointed out to me, and never skipped or guessed at.
