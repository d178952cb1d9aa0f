# Gown size and alterations
This library tells a bridal workroom which size of a gown to order for a bride. Few brides match one size at the bust, waist and hip, and some seams cost much more to alter than others. So the library tries every size and cut, and ranks the sizes by what their alterations and surcharges would cost. Each comes with its cut, and with its tasks and fittings in order. A size that the seams can't reach is refused, with the reason.

It's written in Stet, and the workroom's own Rust program calls it. Appointments and client details stay with that program.

## Try it
There's a small caller in hosts/rust, with a sample gown. From the top of this project, build the library as a crate, and then give the caller a bust, a waist and a hip in millimeters:

    stet release --lib rust gown.stet -o dist/rust
    cargo run --offline --quiet --manifest-path hosts/rust/Cargo.toml -- 940 765 1010

The caller prints the tasks for the best size, the price of any other that would do, and why the rest won't:

```text
Order size 12: $422.92
    $30.00   45 min  Fitting: pin the changes
    $46.67   40 min  Lift the bodice lace
    $13.75   15 min  Open the side seams
    $22.92   25 min  Open the zipper seam
    $18.33   20 min  Let out the side seams at the waist: 9 mm left, 8 mm right
    $27.50   30 min  Let out the zipper seam at the waist: 8 mm
    $27.50   30 min  Take in the zipper seam at the hip: 10 mm
    $22.92   25 min  Close the side seams
    $55.00   60 min  Close the zipper seam
   $128.33  110 min  Replace the bodice lace
    $30.00   45 min  Fitting: try the finished gown
Or size 14: $447.50
Not size 8:
  the bust would have to be let out by 75 mm, and the seams allow 46 mm
  the waist would have to be let out by 105 mm, and the seams allow 46 mm
  the hip would have to be let out by 70 mm, and the seams allow 40 mm
Not size 10:
  the waist would have to be let out by 65 mm, and the seams allow 46 mm
Not size 16:
  the hip would have to be taken in by 100 mm, and the seams allow 80 mm
```

Add the bride's length from throat to floor, and it also chooses the cut and alters the length:

    cargo run --offline --quiet --manifest-path hosts/rust/Cargo.toml -- 940 740 1020 1375

```text
Order size 12 Petite: $417.92
    $30.00   45 min  Fitting: pin the changes
    $46.67   40 min  Lift the bodice lace
    $36.67   40 min  Open the waist seam
    $41.25   45 min  Shorten the gown at the waist seam: 25 mm
    $55.00   60 min  Close the waist seam
   $128.33  110 min  Replace the bodice lace
    $30.00   45 min  Fitting: try the finished gown
   $367.92           All of the work
     $0.00           Surcharge for size 12
    $50.00           Surcharge for the Petite cut
Or size 14 Petite: $660.42
Or size 10 Petite: $967.50
Not size 8:
  the bust would have to be let out by 75 mm, and the seams allow 46 mm
  the waist would have to be let out by 80 mm, and the seams allow 46 mm
  the hip would have to be let out by 80 mm, and the seams allow 40 mm
Not size 16:
  the hip would have to be taken in by 90 mm, and the seams allow 80 mm
```

## Call it from Rust
Add `stet_gown` to your dependencies, with the path to dist/rust, as hosts/rust/Cargo.toml does. The crate has one function, `advise`, and `cargo doc` describes each field. Its last argument is the bride's length, and if that's `None`, no cut is chosen or charged.

```rust
//! Describes a gown with two sizes, and prints the size to order and its tasks.
use stet_gown::*;

fn main() -> Result<(), Box<dyn std::error::Error>> {
    let section = Some(Section { spare_mm: 12, take_in_limit_mm: Some(25), alter_minutes: 20 });
    let size = |name: &str, bust, waist, hip, surcharge_cents| ChartSize {
        name: name.into(),
        fits: Measurements { bust, waist, hip },
        surcharge_cents,
    };
    let gown = Gown {
        chart: vec![size("10", 900, 700, 980, 0), size("12", 940, 740, 1020, 3000)],
        cuts: vec![
            Cut { name: "Standard".into(), fits_mm: 1480, surcharge_cents: 0 },
            Cut { name: "Tall".into(), fits_mm: 1560, surcharge_cents: 15000 },
        ],
        seams: vec![
            Seam {
                name: "side".into(),
                is_pair: true,
                open_minutes: 15,
                close_minutes: 25,
                bust: section.clone(),
                waist: section.clone(),
                hip: section,
                length: None,
            },
            Seam {
                name: "hem".into(),
                is_pair: false,
                open_minutes: 30,
                close_minutes: 60,
                bust: None,
                waist: None,
                hip: None,
                length: Some(Section { spare_mm: 20, take_in_limit_mm: None, alter_minutes: 90 }),
            },
        ],
        lace: vec![Lace {
            name: "bodice".into(),
            covers: vec![Place { seam: "side".into(), level: Level::Bust }],
            lift_minutes: 40,
            replace_minutes: 110,
        }],
    };
    // Rates are in cents an hour.
    let workroom = Workroom {
        sewing_rate: 5500,
        lace_rate: 7000,
        fitting_rate: 4000,
        fitting_minutes: 45,
        baste_over_mm: 25,
        length_leeway_mm: 10,
    };

    let bride = Measurements { bust: 900, waist: 720, hip: 1000 };
    let advice = advise(&bride, &gown, &workroom, DEFAULT_SEARCH_STEPS, Some(1450))?;
    let best = advice.ranked.first().ok_or("no size can be altered to fit")?;
    let cut = best.cut.as_ref().map_or("any", |cut| &cut.name);
    println!("Order size {} ({cut} cut), for {} cents", best.size.name, best.total_cents);
    for task in &best.tasks {
        println!("{}", task.description);
    }
    Ok(())
}
```

That program is in hosts/rust/examples, so you can run it and see what it prints:

    cargo run --offline --quiet --manifest-path hosts/rust/Cargo.toml --example small_gown

```text
Order size 10 (Standard cut), for 32833 cents
Fitting: pin the changes
Open the side seams
Let out the side seams at the waist: 10 mm left, 10 mm right
Let out the side seams at the hip: 10 mm left, 10 mm right
Close the side seams
Fitting: mark the length
Open the hem seam
Shorten the gown at the hem seam: 30 mm
Close the hem seam
Fitting: try the finished gown
```

## Describe a gown
A `Gown` has four lists, and each can be as long as you like. Measurements are in whole millimeters, prices are in cents, and the `Workroom`'s rates are in cents an hour. Millimeters and minutes are `u16`, and rates and surcharges are `u32`.

**Sizes and cuts**
- Each size in `chart` gives the body that it fits, and not the garment's own measurements. The chart needs at least one size.
- Each of the `cuts`, such as Petite or Tall, gives the bride's length that it fits. Every size comes in every cut, with the same seams and spare fabric. A gown with no cuts can only be quoted for a bride who doesn't give her length.
- A body measurement of zero is rejected, whether it's the bride's, a size's or a cut's.

**Seams**
- A girth seam has a `Section` at each of the bust, waist and hip where it can be altered. A length seam, such as a hem, is listed in `seams` too. It has only a `length` section, and can't be a pair.
- `spare_mm` is what a section can add to the girth, counting both edges of the seam, or what it can add to the length.
- `take_in_limit_mm` is the most that a section can be taken in or shortened. **A seam with no limit takes any measurement that's smaller than the gown, even one typed in centimeters.** The sample's hem has no limit, so a length of 148 in place of 1480 gets an ordinary quote to shorten the gown by 1,332 mm. Give each section a limit if you want such a slip to be refused.
- `alter_minutes` is the time to move a section by any amount, once its seam is open.
- A left seam and its right twin are one entry, with `is_pair` set. Its millimeters are for each of the two seams, and its minutes are for both together, even if only the left one moves.

**Lace**
- A piece lists in `covers` each place that can't be altered while it's on. Nothing checks that the list is complete, and a piece is left on for any place that it leaves out.
- A place on a girth seam covers only the level that it names, on both sides of a pair. So lace that runs all along a seam has to list its bust, waist and hip. It may name any of the three, even where the seam has no section. Lace that names `Level::Length` on a girth seam is rejected.
- A length seam is all one place, which lace covers at `Level::Length`. Any other level on that seam means the same.
- A piece that lies on top of another has to come earlier in `lace`, and list all of the lower one's places too. Otherwise it may be left on, or go back first.

**Names**
- Within each list, the names have to differ by more than the capitals A to Z and spaces at either end. So a gown with seams named "side" and "Side " is rejected. No other near copy is caught, and a seam that's entered again as "sides" has its fabric counted twice.
- Lace has to name its seam exactly.

## How long a call takes
The library searches for the seams that cost the least to alter, counting the lace over them. The argument `search_steps` limits that search. `DEFAULT_SEARCH_STEPS` allows about a tenth of a second for each size, or for each size in each cut that can reach the bride's length.

If the search runs out of steps, the quote still fits and has its true price, but its `is_cheapest` is false. It may cost hundreds of dollars more than it has to, and rank lower than it deserves. Trying again with more steps never gives a size a higher total.

What counts most is the number of entries in `seams`, where a pair counts once. These figures are for random gowns in 20 sizes, and a bride who gives no length:

| Entries in `seams` | With the default steps |
|-|-|
| Up to 10 | The whole chart took about a tenth of a second, or less. |
| 12 | Up to a tenth of the quotes ran out of steps. |
| 16 | Up to a quarter ran out. |
| 24 | Most ran out. |

With three cuts and two length seams, a call took three to four times as long. Bands of lace that cover every seam make the search harder, and can use up its steps with only ten entries.

The work outside the search isn't limited, and grows with the number of seams times the pieces of lace. With 1,000 seams and 3,000 pieces, it adds a tenth of a second for each size and cut.

## What's proved
These hold for every answer that `advise` gives, however few steps the search has. They go by the gown as it's described, so lace only counts as lying over the places that it lists.

**The sizes**
- Each size is listed once. It's refused if all of the seams together can't make up the difference at a girth (the bust, waist or hip), or if no cut is within the leeway or can be altered to her length. Otherwise it's ranked.
- A refusal gives the millimeters needed and available at each girth that can't be reached. If no cut can reach her length, it ends with those figures for the cut that misses by the least once the seams have moved as far as they can, or the earlier of two that tie.
- A quote has one of the gown's cuts if the bride gave her length, and none otherwise. Its total is its tasks' price plus the surcharges of its size and its cut.
- No quote is ranked ahead of a lower total. At the same total, the size with fewer millimeters to change comes first, then the one that's let out and lengthened less, and then the earlier in the chart.
- Each size is quoted in the cut for which the search found the lowest total. A tie goes by millimeters, as it does for sizes, then to the cut that's nearer her length, even within the leeway, and then to the earlier cut. `is_cheapest` is true only if the search reported that it finished in every cut that can reach her length.
- A gown is rejected as a `BadGown` just when its chart is empty, two sizes, two cuts, two seams or two pieces of lace share a name (ignoring the capitals A to Z and spaces at either end), its lace covers a seam that it doesn't have or names the length on a seam with no length section, or the bride gives a length and it has no cuts.

**The alterations**
- No seam is let out or lengthened beyond its spare fabric, or taken in or shortened past its limit. The two seams of a pair change by the same amount, except that the left one takes an odd millimeter.
- At the bust, the waist and the hip, the changes add up exactly to the difference between the bride and the size.
- The finished gown is exactly the bride's length, unless its cut is within the leeway or she gave no length. Then no length seam is altered.
- Every alteration moves at least 1 mm, toward the bride's measurement. So none undoes another.
- Every alteration is needed: the other seams that are altered for the same measurement don't have the room to make up the difference without it.
- The seams that are altered for a measurement share its difference in proportion to how far each can move. The share of each seam or pair is its exact amount, rounded up or down.

**The tasks**
- Each task has the minutes that the gown or the workroom gives for it. Its price is those minutes at the sewing, lace or fitting rate, to the nearest cent, and a quote's price is the sum of its tasks' prices.
- A piece of lace is lifted once and replaced once if any alteration to a girth or the length lies beneath it, and the bride pays for just that. Any other piece has no task and costs nothing. In the same way, a seam is opened and closed once if it's altered.
- There's one final fitting, one pinning if anything is altered, one basted fitting if a girth's difference is above `baste_over_mm`, and one to mark the length if both it and a girth are altered.
- Tasks come in this order, so every girth seam is closed before the length is marked or a length seam is opened:
  1. Pinning.
  2. The girths: lifting their lace, opening, altering, the basted fitting, closing, replacing their lace.
  3. Marking the length.
  4. The length: lifting its lace, opening, altering, closing, replacing its lace.
  5. The final fitting.
- A piece over both a girth and a length alteration is lifted in step 2 and replaced in step 4, so it's off when the length is marked. All of the other lace is on for that fitting.
- That fitting's words name just the pieces that are off for it, in the gown's order, as in "Fitting: mark the length (lace still off: bodice, belt)". With none off, they're "Fitting: mark the length".
- Pieces that come off together are lifted in the order that they're listed, and those that go back together are replaced in reverse.
- No seam is altered at a place while its lace is on, and all of the lace is on for the final fitting.
- With no fitting to mark the length, all of the lifting comes straight after the pinning, and all of the replacing just before the final fitting.

It's also proved that no call runs forever.

## What's only tested or checked
None of these is proved.

- **That the chosen seams are the cheapest,** when `is_cheapest` says so. That's tested against a model that tries every set in every cut, on random gowns of up to seven girth seams, three length seams, three cuts and eight pieces of lace, with small, lifelike and very large prices. The ranking and the choice of cut are proved of the prices that are quoted, so that the first size and its cut are the cheapest possible rests on this test too.
- **That more steps never raise a size's total.** That's tested on the same random gowns, by doubling the steps until every search finishes.
- **Which of two equally cheap sets of seams is chosen.** That's tested on a few examples.
- **The words** of a refusal, a `BadGown` or any task but marking the length. Those are tested, and so is which mistake a `BadGown` names.
- **That no measurement is zero, and no length seam is a pair or changes a girth.** That's checked on every call, and Rust gets a `stet::Error::Call` with the reason.
- **The Rust caller,** and the examples on this page. Tests run them and compare what they print.
- **How long a call takes.** The timings above were measured by hand.
- **That a call never panics.** Some indexes and sums are still checked at run time, and tests with the largest number in every field trip none of them. A sum of prices does overflow with a million pieces of lace, each at the largest minutes and rate. Rust then gets an error and no advice.

## Change it
gown.stet has `advise` and the claims that are proved of it, and src/ has a module for each of its jobs. The claims' terms are in src/rules.stet and src/rules/, and the lemmas that help to prove them are in src/proofs/. The Stet tests are in tests/ and src/search.tests, and the Rust tests are in hosts/rust/tests/. NOTES.md has the rules that a change has to keep. These two commands check everything:

    stet prove --thorough
    stet test --thorough --scripts
