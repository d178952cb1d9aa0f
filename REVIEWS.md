# Reviews
None of the questions below is still open. The first review's 1 and 2, and the second's 1, 2 and 6, led to changes, and NOTES.md has today's rules. The owner closed the others as they stand.

## 2027-01-06, of 81f7913
**No bug found.** A bride is given as bust, waist, hip and length, on the caller's sample gown and workroom unless another is named.

### What was tried
All of it went through the built crate, from Rust.
- 42,557 random gowns, with up to nine girth seams, two length seams and four pieces of lace, against a separate exact solver. They included identical seams, no spare fabric, free work, the largest rates and searches of no steps. The same sizes were refused, and all 96,897 quotes could be sewn as written. The 60,290 that were called cheapest had the lowest total and the right cut. Where every search finished, the ranking matched, ties included.
- 20,000 random brides on the sample gown, against that solver. Also the ticket's six brides, README.md's examples, and both edges of the leeway and of the longest length.
- Names that are empty or hold accents, a newline or a NUL; a place listed twice; no seams; measurements of 0 and 65,535; and 16 threads at once, with the same answers and steady memory. `usize::MAX` steps is refused with an error, since the most is 2^56.
- Times, which agree with README.md's. A chart of 20 sizes took at most 0.14 s with ten entries in `seams`, and 1.9 s with 24. With three cuts, 1,000 pairs and 3,000 pieces took 5 s, and three pairs with 100,000 pieces took 10 s.

### For the owner to decide
The written rules allow each of these, but each could hurt a user. The worst comes first.
1. **Many brides are still marked with lace off.** This is the open question in NOTES.md. For 950, 740, 1020, 1450, the bodice lace is off for "Fitting: mark the length", and the task's words don't warn the fitter. That was so in 6,274 of the 15,272 best quotes with that fitting. SPEC.md only says that a piece is *charged* once, so lifting it twice and charging once would meet both it and the ticket, though not rule 4. Should the piece go back on?
2. **Lace at a level that its seam doesn't have is ignored, with no warning.** Change the skirt lace's place to the side seams at `Level::Length`, which someone could take to mean "all along the seam". The gown is accepted, and 940, 740, 1040 is quoted $119.59 with no lace tasks, where it was $201.25. A misspelled seam is rejected, and a wrong level on a length seam still covers it. Should this be rejected too?
3. **A top piece can be sewn back before the piece beneath it.** List a "motif" first, lying on the bodice lace and covering only the side seams at the bust. For 950, 740, 1020, 1450, the motif is replaced before the marking, and the bodice lace under it only at the end. The order is right if the motif lists the bodice lace's places too, as NOTES.md asks. But the comment on `Gown.lace` only says to list it first, and nothing checks. Is that enough?
4. **A length in the wrong unit gets an ordinary quote.** 940, 740, 1020, 148 (centimeters by mistake) is quoted $575.00 to shorten the hem by 1,332 mm, since the sample's hem has no limit. With 1480 it's $30.00. Should the hem have a limit?
5. **A search that's cut short overprices a size.** On `paneled_gown(16, 60, 10)` from hosts/rust/tests/large.rs, 997, 857, 1090 is quoted $4,332.79 in size 0, and $3,924.89 with 20 times the steps. `is_cheapest` is false, as README.md says. For 682 brides on such gowns of 12 to 24 pairs, the first size's search always finished. Is the default limit enough?
6. **Free work can lift lace needlessly.** With every rate at 0, as when alterations come with the gown, 945, 740, 1020 has the bodice lace lifted for the side seams: 215 minutes, where the zipper seam would take 115 and touch no lace. Should time settle a tie in price?

## 2027-01-07, of a0c8cb8
**No bug found.** This looked where the review above didn't, and its six questions still stand. Brides are given in the same way.

### What was tried
All of it went through the released crate, from Rust.
- Changing one argument, on 36,031 random gowns with up to 14 girth seams, six length seams and 40 pieces of lace. Shuffling the lists never changed a total that was called cheapest. More spare fabric, less lace, a wider leeway or another cut never raised one, or lost a size. Changing the steps found item 2 below.
- The words of 2.2 million tasks against their data, with `{}` and `%s` in the seams' names, and the words of all seven kinds of `BadGown`.
- Gowns with a known answer: 8 to 12 pairs, under three bands of lace that each cover every seam at one level. Of 5,908 quotes, all that were called cheapest had the known price, and the first size's total was always the lowest.
- Times for identical seams, all-over lace, gaps of 1 mm on 2,000 pairs, 3,000 motifs, and 2,000 sizes in 50 cuts. The slowest call took 4.7 s.
- A hard-pressed host: 900,000 rejected calls, 60,000 calls under memory limits, 15,000 short-lived threads, a fork, and a call while a thread ends. Memory was steady, and each call gave the right answer or an error. A thread with 48 KiB of stack works, and one with 32 KiB gets an error.
- The overflow at a million pieces of lace. Rust gets an error, as README.md says, and the next call works. It took 21 minutes to get there, but no real gown is near that size.
- README.md's Rust example, `cargo doc`, and the small caller with odd arguments and a full disk.

### For the owner to decide
The written rules allow each of these, but each could hurt a user. The worst comes first.
1. **A seam that's entered twice, with different capitals, has its fabric counted twice.** With size 12 alone in the chart, add a copy of the side seams named "Side". 940, 740, 1080 should be refused, since the hip needs 60 mm and has 40. It's quoted $290.84, with "side" and "Side" each let out by 15 mm a seam, which is twice what's there. The copy has no lace over it either, so 940, 740, 1040 drops from $201.25 to $119.59. NOTES.md says that names are compared exactly. Should names that differ only in capitals be rejected?
2. **More search steps can give a higher price.** On `paneled_gown(16, 60, 10)` from hosts/rust/tests/large.rs, 1065, 847, 1113 is quoted $3,219.46 in size 15 with the default steps, and $3,438.30 with twice as many. On `paneled_gown(24, 60, 10)`, 965, 729, 1015 is quoted $880.15 in size 8 by default, and $852.65 with no steps at all. That was so in 14 of 1,992 comparisons on gowns of 12 to 24 pairs. `is_cheapest` is false each time, but a caller who sees that would naturally try again with more steps, and take the new answer. Should more steps never cost more?
3. **Ten entries in `seams` can be enough to cut the search short.** README.md's figures are for random gowns, and first mention the limit at 12. Take `paneled_gown(10, 0, 10)`, and add three bands of lace, each covering every seam at one level, with 40 minutes to lift and 110 to replace. Then 91 of 975 quotes were cut short, 15 of them were overpriced, and a call took up to 0.9 s. 1065, 845, 1124 is quoted $1,088.89 in size 12, where $1,050.39 would do. With 12 pairs, over half were cut short. Does the workroom have such gowns?
4. **A bride is refused though the gown could be brought within the leeway.** 940, 740, 1020, 1591 gets "No size can be altered to fit." The Tall cut can be lengthened to 1,590 mm, which is 1 mm short, while an unaltered cut may be 10 mm off. Rule 2 asks for this. Should the leeway apply to an altered gown too?
5. **With no limit on taking in, any size that's too large is offered.** Take the limits off the side seams. For 865, 660, 940, size 16 is offered at the same $447.50 as size 10, though it's 165 mm too large at the bust. 94, 74, 102 (centimeters by mistake) is told to order size 8, where the sample gown's limits would refuse her. Should a girth seam have to have a limit?
6. **A cut that's exactly her length can lose a tie to one that isn't.** With free cuts of 1,480 and 1,490 mm, in that order, 940, 740, 1020, 1490 gets the one that's 10 mm short. NOTES.md counts a cut within the leeway as 0 mm. It takes two cuts that are within twice the leeway of each other, which the sample's aren't. Should the nearer cut win?
