# Reviews

## 2027-01-06, of 81f7913
**No bug found.** A bride is given as bust, waist, hip and length, on the caller's sample gown and workroom unless another is named.

### What was tried
All of it went through the built crate, from Rust.
- 42,557 random gowns, with up to nine girth seams, two length seams and four pieces of lace, against a separate exact solver. They included identical seams, no spare fabric, free work, the largest rates and searches of no steps. The same sizes were refused, and all 96,897 quotes could be sewn as written. The 60,290 that were called cheapest had the lowest total and the right cut. Where every search finished, the ranking matched, ties included.
- 20,000 random brides on the sample gown, against that solver. Also the ticket's six brides, README.md's examples, and both edges of the leeway and of the longest length.
- Names that are empty or hold accents, a newline or a NUL; a place listed twice; no seams; measurements of 0 and 65,535; and 16 threads at once, with the same answers and steady memory. `usize::MAX` steps is refused with an error, since the most is 2^56.
- Times, which agree with README.md's. A chart of 20 sizes took at most 0.14 s with ten entries in `seams`, and 1.9 s with 24. With three cuts, 1,000 pairs and 3,000 pieces took 5 s, and three pairs with 100,000 pieces took 10 s.

### For the owner to decide
The written rules allow each of these, but each could hurt a user. The worst comes first.
1. **Many brides are still marked with lace off.** This is the open question in NOTES.md. For 950, 740, 1020, 1450, the bodice lace is off for "Fitting: mark the length", and the task's words don't warn the fitter. That was so in 6,274 of the 15,272 best quotes with that fitting. SPEC.md only says that a piece is *charged* once, so lifting it twice and charging once would meet both it and the ticket, though not rule 4. Should the piece go back on?
2. **Lace at a level that its seam doesn't have is ignored, with no warning.** Change the skirt lace's place to the side seams at `Level::Length`, which someone could take to mean "all along the seam". The gown is accepted, and 940, 740, 1040 is quoted $119.59 with no lace tasks, where it was $201.25. A misspelled seam is rejected, and a wrong level on a length seam still covers it. Should this be rejected too?
3. **A top piece can be sewn back before the piece beneath it.** List a "motif" first, lying on the bodice lace and covering only the side seams at the bust. For 950, 740, 1020, 1450, the motif is replaced before the marking, and the bodice lace under it only at the end. The order is right if the motif lists the bodice lace's places too, as NOTES.md asks. But the comment on `Gown.lace` only says to list it first, and nothing checks. Is that enough?
4. **A length in the wrong unit gets an ordinary quote.** 940, 740, 1020, 148 (centimeters by mistake) is quoted $575.00 to shorten the hem by 1,332 mm, since the sample's hem has no limit. With 1480 it's $30.00. Should the hem have a limit?
5. **A search that's cut short overprices a size.** On `paneled_gown(16, 60, 10)` from hosts/rust/tests/large.rs, 997, 857, 1090 is quoted $4,332.79 in size 0, and $3,924.89 with 20 times the steps. `is_cheapest` is false, as README.md says. For 682 brides on such gowns of 12 to 24 pairs, the first size's search always finished. Is the default limit enough?
6. **Free work can lift lace needlessly.** With every rate at 0, as when alterations come with the gown, 945, 740, 1020 has the bodice lace lifted for the side seams: 215 minutes, where the zipper seam would take 115 and touch no lace. Should time settle a tie in price?
