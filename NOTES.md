# Notes

## Rules that must always hold
1. No seam is let out or lengthened by more than its spare fabric, or taken in or shortened past its limit. A left seam and its right twin change by the same amount, to within 1 mm.
2. The altered gown fits: at the bust, the waist and the hip, the seam changes add up to the difference between the bride and the size, to the millimeter. If she gives her length, the finished gown is exactly that long, or its cut is within the workroom's leeway and is left alone.
3. Every alteration moves the gown at least 1 mm toward the bride's measurement, so none undoes another. And every one is needed: the other seams that are altered for that measurement couldn't make up the difference without it.
4. Each size is either quoted once or refused. It's refused only if its seams can't make up a girth's difference, or no cut can reach her length.
5. Every girth seam is closed before the length is marked or a length seam is opened.
6. A piece of lace is lifted, replaced and charged once if any alteration lies beneath it, and otherwise not at all. It's off from before those seams are opened until after they're closed, and all of the lace is on for the final fitting:
   - It's lifted straight after the pinning, and replaced just before the final fitting, unless there's a fitting to mark the length.
   - If there is, a piece over the girths alone goes back just before that fitting, and a piece over the length alone comes off just after it. So only a piece over both is off for the marking, whose words name just those pieces.
   - Pieces that come off together are lifted in the order that they're listed, and pieces that go back together are replaced in reverse.
7. A task takes the minutes that the gown or the workroom gives for it, and is charged at the rate for its kind of work. A quote's price is the sum of its tasks, and its total is that price plus the surcharges of its size and its cut.
8. No size is ranked ahead of a lower total.
9. A quote is called cheapest only if no other cut or seams could cost less in that size. With all else the same, more search steps never raise any size's total.
10. In a gown that's accepted, no two names in one list differ only in the capitals A to Z or in spaces at either end, and no lace names the length on a seam without a length section.

## Other rules
- A girth has no leeway, so even 1 mm is altered and charged.
- A cut that's off by exactly the leeway is within it. Such a cut, or any nearer one, counts as 0 mm to change in a tie between sizes.
- The leeway doesn't count toward how far a refusal's cut misses.
- If a seam or a pair with no limit is taken in or shortened, it takes the whole difference.
- Girth and length seams are chosen together, by price alone, so time doesn't count when work is free.
- A task's price is rounded with half a cent going up.
- Only the space character is ignored at a name's ends, so a tab or a no-break space counts. A repeat is reported by the later name, and both that and the tasks give names as they're written.
- Of several mistakes in a gown, the kind that's first here is reported: an empty chart, a repeated size, cut, seam or piece of lace, lace over an unknown seam, lace at a length that its seam doesn't have, and no cuts for the bride's length.
