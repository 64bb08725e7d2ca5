# Notes

## Open questions about the spec
- **Tenths of a foot.** Areas are whole square inches, so lengths are whole inches. `24.5` is read,
  but `24.3` is refused, since rounding it could invent a conflict. Do assessors need tenths?
- **Half floors.** `1.5 story` is refused, since counties weigh a half floor in different ways. Which
  way does this one use?
- **A side that other walls join.** A number is taken to measure one wall, from `+` to `+`, even if
  the side runs straight on. Is that how assessors mean it?

## Rules that must always hold
1. How long I draw a wall never changes its length, or any area.
2. The sections' areas, in whole square inches, add up exactly to the footprint.
3. A length or an area is given only if my measurements leave no other answer.
4. Measurements that can't all be right are shown together, and no area rests on any of them.
5. I'm never told of a conflict that isn't one.
6. Once I've measured the walls that it asks for, it asks for no more.
7. Every number that I type is used for a wall that I'm told of, or the sketch is refused.
