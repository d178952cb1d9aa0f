# Gown size and alterations
A library for a bridal workroom's Rust program. It compares a bride's measurements with a maker's sizes, and returns the sizes ranked by what they'd cost to alter, each with its tasks and fittings in order. A size that the seams can't reach is refused, with the reason. Appointments and client details stay with the caller.

## Try it
Build the crate, and run the small caller in hosts/rust on a bust, waist and hip in millimeters:

    stet release --lib rust gown.stet -o dist/rust
    cargo run --offline --quiet --manifest-path hosts/rust/Cargo.toml -- 940 765 1010

```text
Order size 12: $422.92
    $30.00   45 min  Fitting: pin the changes
    $46.67   40 min  Lift the bodice lace
    $13.75   15 min  Open the side seams
    $22.92   25 min  Open the zipper seam
    $18.33   20 min  Let out the side seams at the waist: 9 mm left, 8 mm right
    ...
Or size 14: $447.50
Not size 8:
  the bust would have to be let out by 75 mm, and the seams allow 46 mm
  ...
```

## Call it
Add `stet_gown = { path = "dist/rust" }` to your dependencies. There's one function, `advise`, and `cargo doc` describes each field.

```rust
use stet_gown::*;

fn main() -> Result<(), Box<dyn std::error::Error>> {
    let section = Some(Section { spare_mm: 12, take_in_limit_mm: Some(25), alter_minutes: 20 });
    let gown = Gown {
        chart: vec![
            ChartSize { name: "10".into(), fits: Measurements { bust: 900, waist: 700, hip: 980 } },
            ChartSize { name: "12".into(), fits: Measurements { bust: 940, waist: 740, hip: 1020 } },
        ],
        seams: vec![Seam {
            name: "side".into(),
            is_pair: true,
            open_minutes: 15,
            close_minutes: 25,
            bust: section.clone(),
            waist: section.clone(),
            hip: section,
        }],
        lace: vec![Lace {
            name: "bodice".into(),
            covers: vec![Place { seam: "side".into(), level: Level::Bust }],
            lift_minutes: 40,
            replace_minutes: 110,
        }],
    };
    // Rates are in cents an hour.
    let workroom = Workroom {
        sewing_rate: 5500,
        lace_rate: 7000,
        fitting_rate: 4000,
        fitting_minutes: 45,
        baste_over_mm: 25,
    };

    let bride = Measurements { bust: 900, waist: 720, hip: 1000 };
    let advice = advise(&bride, &gown, &workroom, DEFAULT_SEARCH_STEPS)?;
    let best = advice.ranked.first().ok_or("no size can be altered to fit")?;
    println!("Order size {}, for {} cents of work", best.size.name, best.price_cents);
    for task in &best.tasks {
        println!("{}", task.description);
    }
    Ok(())
}
```

- A chart gives the body that each size fits, and not the garment's own measurements.
- `spare_mm` is what a seam can add to the girth, counting both of its edges. For a pair, it's for each of the two seams, while minutes are for both together.
- Seams are chosen for the lowest price, counting the lace over them. The last argument limits that search, to about a tenth of a second for each size. What counts is the number of entries in `seams`, so a pair counts once. Random gowns with up to ten entries took about 0.1 s or less for a whole chart of 20 sizes. The limit was reached for up to a tenth of the quotes with 12 entries, a quarter with 16, and most with 24. Such a quote still fits and has its true price, but its `is_cheapest` is false. It may cost hundreds of dollars more than it has to, and rank lower than it deserves.
- The work outside the search isn't limited, and grows with the number of seams times the pieces of lace. With 1,000 seams and 3,000 pieces, it adds a tenth of a second for each size.

## What's proved
These hold for every answer that `advise` gives, however few steps the search has. The claims are in gown.stet, and their terms in src/rules.stet.

**The sizes**
- Each size is listed once. It's refused if all of the seams together can't make up a difference, and ranked otherwise. A refusal gives each level that can't be reached, with the millimeters needed and available.
- No quote is ranked ahead of a cheaper one. At the same price, the size with fewer millimeters to change comes first, then the one that's let out less, and then the earlier in the chart.
- A gown is rejected as a `BadGown` just when its chart is empty, it repeats a name, or its lace covers a seam that it doesn't have.

**The alterations**
- No seam is let out beyond its spare fabric or taken in past its limit. The two seams of a pair change by the same amount, except that the left one takes an odd millimeter.
- At the bust, the waist and the hip, the changes add up exactly to the difference between the bride and the size. The search always picks seams with enough room for that.
- Every alteration moves at least 1 mm, toward the bride's measurement. So no seam is let out at a level where another is taken in.
- Every alteration is needed: the other seams that are altered at its level don't have the room to make up the difference without it.
- The seams that are altered at a level share its difference in proportion to how far each can move. The share of each seam or pair is its exact amount, rounded up or down.

**The tasks**
- Each task has the minutes that the gown or the workroom gives for it. Its price is those minutes at the sewing, lace or fitting rate, to the nearest cent, and a quote's price is the sum of its tasks' prices.
- A piece of lace is lifted once and replaced once if any alteration lies beneath it, and the bride pays for just that. Any other piece has no task and costs nothing. In the same way, a seam is opened and closed once if it's altered.
- There's one final fitting, one pinning if anything is altered, and one basted fitting if a difference is above `baste_over_mm`.
- Tasks come in this order: pinning, lifting lace, opening seams, altering, the basted fitting, closing seams, replacing lace, the final fitting. Lace is lifted in the order that it's listed, and replaced in reverse.

It's also proved that no call runs forever.

## What's only tested or checked
- **That the chosen seams are the cheapest,** when `is_cheapest` says so. That's tested against a model that tries every set, on random gowns of up to seven seams and eight pieces of lace, with small, lifelike and very large prices. The ranking is proved of the prices that are quoted, so that the first size is the cheapest possible rests on this test too.
- **The words** of a task, a refusal or a `BadGown`, and which mistake a `BadGown` names.
- **How long a call takes,** and the Rust caller. The timings above were measured by hand.
- **That a call never panics.** Some indexes and sums are still checked at run time, and tests with the largest number in every field trip none of them. A sum of prices does overflow with a million pieces of lace, each at the largest minutes and rate. Rust then gets an error and no advice.
