//! Runs gowns that are more elaborate than real ones, where the search has the most to do.
use stet_gown::{
    advise, Alteration, Change, ChartSize, Cut, Gown, Lace, Level, Measurements, Place, Quote,
    Seam, Section, Work, DEFAULT_SEARCH_STEPS,
};
use workroom::{sample_gown, WORKROOM};

const BRIDE: Measurements = Measurements { bust: 1003, waist: 838, hip: 1071 };
const LEVELS: [Level; 3] = [Level::Bust, Level::Waist, Level::Hip];

/// Returns a gown in 20 sizes. Its numbers differ from seam to seam by less than `variety`, and
/// each piece of lace covers three neighboring seams.
fn paneled_gown(pairs: usize, pieces: usize, variety: u16) -> Gown {
    let mut state = 1u32;
    let mut about = |least: u16| {
        state = state.wrapping_mul(1_664_525).wrapping_add(1_013_904_223);
        least + (state >> 16) as u16 % variety
    };

    let chart = (0..20).map(|at| ChartSize {
        name: at.to_string(),
        fits: Measurements { bust: 800 + 30 * at, waist: 600 + 30 * at, hip: 880 + 30 * at },
        surcharge_cents: 0,
    });
    let seams = (0..pairs)
        .map(|at| {
            let [bust, waist, hip] = LEVELS.map(|_| {
                Some(Section {
                    spare_mm: about(6),
                    take_in_limit_mm: Some(about(10)),
                    alter_minutes: about(20),
                })
            });
            let (open_minutes, close_minutes) = (about(15), about(25));
            Seam {
                name: at.to_string(),
                is_pair: true,
                open_minutes,
                close_minutes,
                bust,
                waist,
                hip,
                length: None,
            }
        })
        .collect();
    let lace = (0..pieces)
        .map(|at| Lace {
            name: at.to_string(),
            covers: (0..3)
                .map(|step| Place {
                    seam: ((at + step) % pairs).to_string(),
                    level: LEVELS[at / 2 % 3],
                })
                .collect(),
            lift_minutes: about(10),
            replace_minutes: about(30),
        })
        .collect();
    Gown { chart: chart.collect(), cuts: vec![], seams, lace }
}

#[test]
fn every_size_of_a_gown_with_sixteen_seams_gets_its_lowest_price() {
    for gown in [paneled_gown(8, 30, 10), paneled_gown(8, 0, 1)] {
        let advice = advise(&BRIDE, &gown, &WORKROOM, DEFAULT_SEARCH_STEPS, None).unwrap();
        assert!(advice.ranked.len() >= 7);
        assert!(advice.ranked.iter().all(|quote| quote.is_cheapest));
    }
}

/// Gives a gown the sample's cuts and length seams, and lays every third piece of lace over one.
fn with_lengths(mut gown: Gown) -> Gown {
    let sample = sample_gown();
    gown.cuts = sample.cuts;
    gown.seams.extend(sample.seams.into_iter().filter(|seam| seam.length.is_some()));
    for (piece, seam) in gown.lace.iter_mut().step_by(3).zip(["hem", "waist"].iter().cycle()) {
        piece.covers.push(Place { seam: seam.to_string(), level: Level::Length });
    }
    gown
}

#[test]
fn every_size_of_that_gown_gets_its_lowest_total_among_three_cuts() {
    let gown = with_lengths(paneled_gown(8, 30, 10));
    let advice = advise(&BRIDE, &gown, &WORKROOM, DEFAULT_SEARCH_STEPS, Some(1375)).unwrap();
    assert!(advice.ranked.len() >= 7);
    assert!(advice.ranked.iter().all(|quote| quote.is_cheapest));
}

#[test]
fn a_gown_too_large_to_search_still_ends_at_her_length() {
    let gown = with_lengths(paneled_gown(1000, 3000, 10));
    let advice = advise(&BRIDE, &gown, &WORKROOM, DEFAULT_SEARCH_STEPS, Some(1450)).unwrap();
    assert_eq!(advice.ranked.len(), 20);
    for quote in &advice.ranked {
        let Some(Cut { fits_mm, .. }) = quote.cut else { panic!("a length needs a cut") };
        let changes = quote.tasks.iter().map(|task| match task.work {
            Work::Alter(Alteration {
                level: Level::Length, change: Change::Single { mm }, ..
            }) => mm,
            _ => 0,
        });
        assert_eq!(i64::from(fits_mm) + changes.sum::<i64>(), 1450);
    }
}

#[test]
fn a_gown_too_large_to_search_still_gets_quotes_that_fit() {
    let advice =
        advise(&BRIDE, &paneled_gown(1000, 3000, 10), &WORKROOM, DEFAULT_SEARCH_STEPS, None)
            .unwrap();
    assert_eq!(advice.ranked.len(), 20);
    assert!(advice.ranked.iter().any(|quote| !quote.is_cheapest));
    for quote in &advice.ranked {
        let mut girths =
            [quote.size.fits.bust, quote.size.fits.waist, quote.size.fits.hip].map(i64::from);
        for task in &quote.tasks {
            if let Work::Alter(Alteration {
                level,
                change: Change::Pair { left_mm, right_mm },
                ..
            }) = task.work
            {
                girths[level as usize] += left_mm + right_mm;
            }
        }
        assert_eq!(girths, [BRIDE.bust, BRIDE.waist, BRIDE.hip].map(i64::from));
    }
}

fn quote_in(size: &str, gown: &Gown, bride: &Measurements, search_steps: usize) -> Quote {
    let mut gown = gown.clone();
    gown.chart.retain(|each| each.name == size);
    advise(bride, &gown, &WORKROOM, search_steps, None).unwrap().ranked.remove(0)
}

#[test]
fn the_default_search_costs_no_more_than_none() {
    let (gown, bride) =
        (paneled_gown(24, 60, 10), Measurements { bust: 965, waist: 729, hip: 1015 });
    let [none, default] =
        [0, DEFAULT_SEARCH_STEPS].map(|steps| quote_in("8", &gown, &bride, steps));
    assert_eq!((none.total_cents, default.total_cents), (85265, 82974));
    assert!(!none.is_cheapest && !default.is_cheapest);
}

#[test]
fn twice_the_default_search_costs_no_more_than_the_default() {
    let (gown, bride) =
        (paneled_gown(16, 60, 10), Measurements { bust: 1065, waist: 847, hip: 1113 });
    let [default, twice] =
        [1, 2].map(|times| quote_in("15", &gown, &bride, times * DEFAULT_SEARCH_STEPS).total_cents);
    assert!(twice <= default, "{default}, then {twice}");
}
