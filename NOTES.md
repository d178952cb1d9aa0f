# Notes

## Open questions
SPEC.md is a short brief. These are the choices that its owner may want to change.

- **Is length in scope?** The brief names only the bust, waist and hip, so hems and sleeves are neither measured nor priced.
- **Can a size be too large?** The brief only limits letting out. Here the workroom may also say how far each seam can be taken in, and a size that needs more is refused. If it gives no limit, there is none, so a bride who's entered in centimeters by mistake gets a quote and not a refusal.
- **Is a tiny difference worth altering?** The brief says that changes add up to the difference, so even 1 mm is altered and charged.
- **What makes one size better than another?** The price of its alterations and fittings. The gown's own price is taken to be the same in every size, and so is the spare fabric.
- **Should the odd millimeters alternate between left and right?** Each pair gives its own to the left, so they add up: two pairs that share 22 mm equally move the left side by 12 mm and the right by 10. Alternating would keep the whole gown even to 1 mm, but some pairs would then favor the right.
- **Can lace lie on just one side of a pair?** Here a place stands for both sides. So if a pair moves by 1 mm on the left alone, a piece that's really over the right seam is lifted and charged too. To avoid that, a place would have to name its side.
- **Should time count when work is free?** Seams are chosen by price alone, so with a sewing rate of 0, a zipper that takes hours is as good as an easy seam. Ties could go to the fewest minutes instead.
- **How large can a gown be?** There's no limit. From about 12 seams or pairs, a quote may not be the cheapest, and says so (see README.md). A limit would also let it be proved that no sum overflows.

## Rules that must always hold
1. No seam is let out by more than its spare fabric, or taken in past its limit.
2. The altered gown fits: at the bust, the waist and the hip, the seam changes add up to the difference between the bride and the size, to the millimeter.
3. Each size is either quoted or refused, and it's refused only if its seams can't make up a difference.
4. A piece of lace is lifted and replaced once if any alteration lies beneath it, and isn't charged otherwise.
5. The tasks can be done in the order given: lace comes off before a seam is opened, and goes back after it's closed.
6. A quote's price is the sum of its tasks, and no size is ranked ahead of a cheaper one.
7. A left seam and its right twin change by the same amount, to within 1 mm.
8. Every alteration moves the gown at least 1 mm toward the bride's measurement, so none undoes another. And every one is needed: the other seams that are altered at its level couldn't make up the difference without it.
9. A task takes the minutes that the gown or the workroom gives for it, and is charged at the rate for its kind of work.

## Other rules
- Every quote ends with a final fitting. Any alteration adds a pinning fitting, and a difference above the workroom's `baste_over_mm` at any level adds a basted one.
- The time to alter a section doesn't depend on how far it moves.
- If a seam or a pair with no take-in limit is taken in, it takes the whole difference at that level.
- The left seam of a pair takes an odd millimeter. A pair is priced as one job, even if only its left seam moves.
- Lace comes off only for an alteration at a seam and level that it covers. Opening the same seam at another level leaves it on.
- Lace is lifted in the order that it's listed, and replaced in reverse. A piece that lies on top of another has to list the lower one's places too, if it must come off for them.
- Each task is rounded to the nearest cent, with half a cent going up, before the tasks are added.
- Of two sizes at the same price, the one with fewer millimeters to change ranks first, then the one that's let out less, and then the earlier in the chart.
- Names are compared exactly, so "Side" isn't "side".
- Millimeters and minutes are 16-bit numbers and rates are 32-bit, with no sign. A body measurement of zero is rejected.
