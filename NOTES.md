# Notes

## Open questions
None.

## Rules that must always hold
1. No seam is let out or lengthened by more than its spare fabric, or taken in or shortened past its limit.
2. The altered gown fits: at the bust, the waist and the hip, the seam changes add up to the difference between the bride and the size, to the millimeter. If she gives her length, the finished gown is exactly that long, or its cut is within the workroom's leeway and is left alone.
3. Each size is either quoted once or refused. It's refused only if its seams can't make up a girth's difference, or no cut can reach her length.
4. A piece of lace is lifted and replaced once if any alteration lies beneath it, whether to a girth, the length or both, and isn't charged otherwise.
5. The tasks can be done in the order given: lace over an alteration comes off before that seam is opened, and goes back after it's closed. Every girth seam is closed before the length is marked or a length seam is opened.
6. A quote's price is the sum of its tasks, and its total is that price plus the surcharges of its size and its cut. No size is ranked ahead of a lower total.
7. A left seam and its right twin change by the same amount, to within 1 mm.
8. Every alteration moves the gown at least 1 mm toward the bride's measurement, so none undoes another. And every one is needed: the other seams that are altered for that measurement couldn't make up the difference without it.
9. A task takes the minutes that the gown or the workroom gives for it, and is charged at the rate for its kind of work.
10. A quote is called cheapest only if no other cut or seams could cost less in that size.
11. No seam is altered at a place while its lace is on, and all of the lace is on for the final fitting.
12. In a quote with no fitting to mark the length, any lace is lifted straight after pinning, and goes back just before the final fitting.
13. In a gown that's accepted, no two names in one list differ only in the capitals A to Z or in spaces at either end, and no lace names the length on a seam without a length section.
14. The fitting to mark the length names just the pieces of lace that are off for it.
15. With all else the same, more search steps never raise any size's total.

## Other rules
- Every quote ends with a final fitting. Any alteration adds a pinning fitting, and a difference above the workroom's `baste_over_mm` at the bust, waist or hip adds a basted one. Altering both a girth and the length adds a fitting to mark the length.
- A girth has no leeway, so even 1 mm is altered and charged.
- A cut within the leeway of her length, inclusive, needs no change, and counts as 0 mm to change in a tie. Beyond the leeway, the length seams make up the whole difference, and share it as girth seams do.
- Every size comes in every cut, with the same spare fabric. If the bride gives no length, no cut is chosen or charged, but the size's surcharge still is.
- A length seam is never a pair, and never changes a girth. One that's described so is rejected.
- A limit on taking in or shortening is optional. If a seam or a pair with no limit is taken in or shortened, it takes the whole difference.
- Girth and length seams are chosen together, by price alone, so time doesn't count when work is free.
- The time to alter a section doesn't depend on how far it moves.
- The left seam of a pair always takes an odd millimeter. A pair is priced as one job, even if only its left seam moves, and lace over it covers both sides.
- Lace comes off only for an alteration at a seam and level that it covers. Opening the same seam at another level leaves it on. A length seam has just one place, so lace that names it covers it, whichever level is given. Lace may name a bust, waist or hip where its seam can't be altered.
- In a quote with a fitting to mark the length, lace over a girth alteration is lifted after pinning, stays off for a basted fitting, and is replaced once the girth seams are all closed, before the marking. Lace over a length alteration is lifted after the marking, before any length seam is opened, and is replaced once those are all closed. A piece over both comes off with the girths' lace and goes back with the length's, and is the only kind that's off for the marking.
- Pieces that come off together are lifted in the order that they're listed, and pieces that go back together are replaced in reverse. A piece that lies on top of another has to list the lower one's places too, if it must come off for them.
- Each task is rounded to the nearest cent, with half a cent going up, before the tasks are added.
- Each size is quoted in the cut with the lowest total. Of two cuts or two sizes with the same total, the one with fewer millimeters to change comes first, then the one that's let out and lengthened less, and then the earlier in its list. But of one size's cuts that still tie within the leeway, the nearer to her length comes before the earlier. How near a cut is within the leeway, and its place in the list, never settle a tie between sizes.
- If no cut can reach her length, each refusal ends with the cut that misses by the fewest millimeters, or the earlier of two that tie. The leeway doesn't count toward how far a cut misses.
- Two cuts with one name are rejected, and so are two seams of either kind with one name, and a bride's length for a gown without cuts. A repeat is reported by the later name, as written. Only the space character is ignored at a name's ends, so a tab or a no-break space counts. Lace has to name its seam exactly, and tasks keep names as written.
- There's no limit on how many sizes, cuts, seams or pieces of lace a gown has.
- Millimeters and minutes are 16-bit numbers, and rates and surcharges are 32-bit, with no sign. A body measurement of zero is rejected, whether it's the bride's or the one that a size or a cut fits.
