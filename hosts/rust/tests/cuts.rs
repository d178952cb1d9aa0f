//! Which cut a size is ordered in.
mod common;

use common::{descriptions, ranked, summary, try_on, SIZE_12};
use stet_gown::{Cut, Gown};
use workroom::sample_gown;

#[test]
fn a_cut_is_left_alone_within_the_leeway_and_altered_in_full_beyond_it() {
    let within = &ranked(SIZE_12, 1470)[0];
    assert_eq!(summary(within), ("12", Some("Standard"), 3000, 3000));
    assert_eq!(descriptions(within), ["Fitting: try the finished gown"]);

    let beyond = &ranked(SIZE_12, 1469)[0];
    assert_eq!(summary(beyond), ("12", Some("Standard"), 36792, 36792));
    assert_eq!(
        descriptions(beyond),
        [
            "Fitting: pin the changes",
            "Lift the bodice lace",
            "Open the waist seam",
            "Shorten the gown at the waist seam: 11 mm",
            "Close the waist seam",
            "Replace the bodice lace",
            "Fitting: try the finished gown",
        ]
    );
}

#[test]
fn petite_is_only_worth_its_surcharge_if_it_spares_the_border() {
    let petite = &ranked(SIZE_12, 1375)[0];
    assert_eq!(summary(petite), ("12", Some("Petite"), 36792, 41792));
    assert_eq!((petite.size_surcharge_cents, petite.cut_surcharge_cents), (0, 5000));
    assert!(descriptions(petite).contains(&"Shorten the gown at the waist seam: 25 mm"));

    let standard = &ranked(SIZE_12, 1330)[0];
    assert_eq!(summary(standard), ("12", Some("Standard"), 57500, 57500));
    assert_eq!(
        descriptions(standard),
        [
            "Fitting: pin the changes",
            "Lift the border lace",
            "Open the hem seam",
            "Shorten the gown at the hem seam: 150 mm",
            "Close the hem seam",
            "Replace the border lace",
            "Fitting: try the finished gown",
        ]
    );

    let mut only_petite = sample_gown();
    only_petite.cuts.truncate(1);
    assert_eq!(try_on(&only_petite, SIZE_12, Some(1330)).unwrap().ranked[0].total_cents, 62500);
}

#[test]
fn of_two_cuts_within_the_leeway_the_cheaper_wins_then_the_nearer_then_the_earlier() {
    for (surcharge_cents, length, cut) in
        [(0, 1490, "B"), (0, 1486, "B"), (0, 1485, "A"), (0, 1480, "A"), (100, 1490, "A")]
    {
        let cuts = vec![
            Cut { name: "A".into(), fits_mm: 1480, surcharge_cents: 0 },
            Cut { name: "B".into(), fits_mm: 1490, surcharge_cents },
        ];
        let advice = try_on(&Gown { cuts, ..sample_gown() }, SIZE_12, Some(length)).unwrap();
        assert_eq!(summary(&advice.ranked[0]), ("12", Some(cut), 3000, 3000), "for {length}");
    }
}
