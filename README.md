# Gown size and alterations
A library for a bridal workroom's Rust program. It compares a bride's measurements with a maker's sizes and cuts, and returns the sizes ranked by what they'd cost in alterations and surcharges, each with its cut and its tasks and fittings in order. A size that the seams can't reach is refused, with the reason. Appointments and client details stay with the caller.

## Try it
Build the crate, and run the small caller in hosts/rust on a bust, waist and hip in millimeters:

    stet release --lib rust gown.stet -o dist/rust
    cargo run --offline --quiet --manifest-path hosts/rust/Cargo.toml -- 940 765 1010

```text
Order size 12: $422.92
    $30.00   45 min  Fitting: pin the changes
    $46.67   40 min  Lift the bodice lace
    $13.75   15 min  Open the side seams
    $22.92   25 min  Open the zipper seam
    $18.33   20 min  Let out the side seams at the waist: 9 mm left, 8 mm right
    ...
Or size 14: $447.50
Not size 8:
  the bust would have to be let out by 75 mm, and the seams allow 46 mm
  ...
```

With her length from throat to floor as a fourth argument, it also chooses the cut and quotes the hem. This is `940 740 1020 1375`:

```text
Order size 12 Petite: $417.92
    ...
    $41.25   45 min  Shorten the gown at the waist seam: 25 mm
    ...
   $367.92           All of the work
     $0.00           Surcharge for size 12
    $50.00           Surcharge for the Petite cut
Or size 14 Petite: $660.42
...
```

If a girth is altered too, as for `940 740 1040 1330`, there's a fitting to mark the length, with the lace on. The exception is a piece that lies over both a girth and a length alteration, as the bodice lace does for `950 740 1020 1450`. A piece is only lifted and replaced once, so that one stays off, and the task says so: "Fitting: mark the length (lace still off: bodice)".

## Call it
Add `stet_gown = { path = "dist/rust" }` to your dependencies. There's one function, `advise`, and `cargo doc` describes each field.

```rust
use stet_gown::*;

fn main() -> Result<(), Box<dyn std::error::Error>> {
    let section = Some(Section { spare_mm: 12, take_in_limit_mm: Some(25), alter_minutes: 20 });
    let size = |name: &str, bust, waist, hip, surcharge_cents| ChartSize {
        name: name.into(),
        fits: Measurements { bust, waist, hip },
        surcharge_cents,
    };
    let gown = Gown {
        chart: vec![size("10", 900, 700, 980, 0), size("12", 940, 740, 1020, 3000)],
        cuts: vec![
            Cut { name: "Standard".into(), fits_mm: 1480, surcharge_cents: 0 },
            Cut { name: "Tall".into(), fits_mm: 1560, surcharge_cents: 15000 },
        ],
        seams: vec![
            Seam {
                name: "side".into(),
                is_pair: true,
                open_minutes: 15,
                close_minutes: 25,
                bust: section.clone(),
                waist: section.clone(),
                hip: section,
                length: None,
            },
            Seam {
                name: "hem".into(),
                is_pair: false,
                open_minutes: 30,
                close_minutes: 60,
                bust: None,
                waist: None,
                hip: None,
                length: Some(Section { spare_mm: 20, take_in_limit_mm: None, alter_minutes: 90 }),
            },
        ],
        lace: vec![Lace {
            name: "bodice".into(),
            covers: vec![Place { seam: "side".into(), level: Level::Bust }],
            lift_minutes: 40,
            replace_minutes: 110,
        }],
    };
    // Rates are in cents an hour.
    let workroom = Workroom {
        sewing_rate: 5500,
        lace_rate: 7000,
        fitting_rate: 4000,
        fitting_minutes: 45,
        baste_over_mm: 25,
        length_leeway_mm: 10,
    };

    let bride = Measurements { bust: 900, waist: 720, hip: 1000 };
    let advice = advise(&bride, &gown, &workroom, DEFAULT_SEARCH_STEPS, Some(1450))?;
    let best = advice.ranked.first().ok_or("no size can be altered to fit")?;
    let cut = best.cut.as_ref().map_or("any", |cut| &cut.name);
    println!("Order size {} ({cut} cut), for {} cents", best.size.name, best.total_cents);
    for task in &best.tasks {
        println!("{}", task.description);
    }
    Ok(())
}
```

- A chart gives the body that each size fits, and not the garment's own measurements.
- Two sizes, cuts, seams or pieces of lace share a name if theirs differ only in the capitals A to Z, or in spaces at either end, as "side" and "Side " do. Such a gown is rejected. No other near copy is caught, so a seam that's entered again as "sides" has its fabric counted twice. Lace has to name its seam exactly.
- The last argument is the bride's length. With `None`, no cut is chosen or charged.
- A length seam is listed in `seams` with the others. It has only a `length` section, whose `take_in_limit_mm` limits shortening. Lace covers it at `Level::Length`, which is rejected on any other seam.
- `spare_mm` is what a seam can add to the girth, counting both of its edges, or to the length. For a pair, it's for each of the two seams, while minutes are for both together.
- Seams are chosen for the lowest price, counting the lace over them. `search_steps` limits that search, to about a tenth of a second for each size, or for each size in each cut that can reach her length. What counts is the number of entries in `seams`, so a pair counts once. Random gowns with up to ten entries took about 0.1 s or less for a whole chart of 20 sizes. The limit was reached for up to a tenth of the quotes with 12 entries, a quarter with 16, and most with 24. Such a quote still fits and has its true price, but its `is_cheapest` is false. It may cost hundreds of dollars more than it has to, and rank lower than it deserves. Those figures are for a bride with no length. With three cuts and two length seams, a call took three to four times as long. Trying again with more steps never gives a size a higher total.
- The work outside the search isn't limited, and grows with the number of seams times the pieces of lace. With 1,000 seams and 3,000 pieces, it adds a tenth of a second for each size and cut.

## What's proved
These hold for every answer that `advise` gives, however few steps the search has. The claims are in gown.stet, and their terms in src/rules.stet.

The rules about lace go by the places that each piece lists in `covers`, and nothing checks that those are complete. A place on a girth seam covers only the level that it names, so lace that runs all along one has to list its bust, waist and hip. A piece that lies on top of another has to come earlier in `lace`, and list the lower one's places too. Otherwise it may be left on, or go back first.

**The sizes**
- Each size is listed once. It's refused if all of the seams together can't make up the difference at a girth (the bust, waist or hip), or if no cut is within the leeway or can be altered to her length. Otherwise it's ranked.
- A refusal gives the millimeters needed and available at each girth that can't be reached. If no cut can reach her length, it ends with those figures for the cut that misses by the least, or the earlier of two that tie.
- A quote has one of the gown's cuts if the bride gave her length, and none otherwise. Its total is its tasks' price plus the surcharges of its size and its cut.
- No quote is ranked ahead of a lower total. At the same total, the size with fewer millimeters to change comes first, then the one that's let out and lengthened less, and then the earlier in the chart.
- Each size is quoted in the cut for which the search found the lowest total. A tie goes by millimeters, as it does for sizes, then to the cut that's nearer her length, even within the leeway, and then to the earlier cut. `is_cheapest` is true only if the search reported that it finished in every cut that can reach her length.
- A gown is rejected as a `BadGown` just when its chart is empty, two sizes, two cuts, two seams or two pieces of lace share a name (ignoring the capitals A to Z and spaces at either end), its lace covers a seam that it doesn't have or names the length on a seam with no length section, or the bride gives a length and it has no cuts.

**The alterations**
- No seam is let out or lengthened beyond its spare fabric, or taken in or shortened past its limit. The two seams of a pair change by the same amount, except that the left one takes an odd millimeter.
- At the bust, the waist and the hip, the changes add up exactly to the difference between the bride and the size.
- The finished gown is exactly the bride's length, unless its cut is within the leeway or she gave no length. Then no length seam is altered.
- Every alteration moves at least 1 mm, toward the bride's measurement. So none undoes another.
- Every alteration is needed: the other seams that are altered for the same measurement don't have the room to make up the difference without it.
- The seams that are altered for a measurement share its difference in proportion to how far each can move. The share of each seam or pair is its exact amount, rounded up or down.

**The tasks**
- Each task has the minutes that the gown or the workroom gives for it. Its price is those minutes at the sewing, lace or fitting rate, to the nearest cent, and a quote's price is the sum of its tasks' prices.
- A piece of lace is lifted once and replaced once if any alteration to a girth or the length lies beneath it, and the bride pays for just that. Any other piece has no task and costs nothing. In the same way, a seam is opened and closed once if it's altered.
- There's one final fitting, one pinning if anything is altered, one basted fitting if a girth's difference is above `baste_over_mm`, and one to mark the length if both it and a girth are altered.
- Tasks come in this order, so every girth seam is closed before the length is marked or a length seam is opened:
  1. Pinning.
  2. The girths: lifting their lace, opening, altering, the basted fitting, closing, replacing their lace.
  3. Marking the length.
  4. The length: lifting its lace, opening, altering, closing, replacing its lace.
  5. The final fitting.
- A piece over both a girth and a length alteration is lifted in step 2 and replaced in step 4, so it's off when the length is marked. All of the other lace is on for that fitting.
- That fitting's words name just the pieces that are off for it, in the gown's order, as in "Fitting: mark the length (lace still off: bodice, belt)". With none off, they're "Fitting: mark the length".
- Pieces that come off together are lifted in the order that they're listed, and those that go back together are replaced in reverse.
- No seam is altered at a place while its lace is on, and all of the lace is on for the final fitting.
- With no fitting to mark the length, all of the lifting comes straight after the pinning, and all of the replacing just before the final fitting.

It's also proved that no call runs forever.

## What's only tested or checked
- **That the chosen seams are the cheapest,** when `is_cheapest` says so. That's tested against a model that tries every set in every cut, on random gowns of up to seven girth seams, three length seams, three cuts and eight pieces of lace, with small, lifelike and very large prices. The ranking and the choice of cut are proved of the prices that are quoted, so that the first size and its cut are the cheapest possible rests on this test too.
- **That more steps never raise a size's total.** That's tested on the same random gowns, by doubling the steps until every search finishes.
- **The words** of a refusal, a `BadGown` or any task but marking the length, and which mistake a `BadGown` names.
- **That no measurement is zero, and no length seam is a pair or changes a girth.** That's checked on every call, and Rust gets a `stet::Error::Call` with the reason.
- **How long a call takes,** and the Rust caller. The timings above were measured by hand.
- **That a call never panics.** Some indexes and sums are still checked at run time, and tests with the largest number in every field trip none of them. A sum of prices does overflow with a million pieces of lace, each at the largest minutes and rate. Rust then gets an error and no advice.
