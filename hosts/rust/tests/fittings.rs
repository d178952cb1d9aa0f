//! When the bride is basted and has her length marked, and which lace is on for that.
mod common;

use common::{descriptions, ranked, summary};

/// How a quote ends if a girth is altered, and the Standard cut is hemmed to 1330 mm.
const MARKED_AND_HEMMED: [&str; 7] = [
    "Fitting: mark the length",
    "Lift the border lace",
    "Open the hem seam",
    "Shorten the gown at the hem seam: 150 mm",
    "Close the hem seam",
    "Replace the border lace",
    "Fitting: try the finished gown",
];

#[test]
fn the_girth_is_basted_and_closed_before_the_length_is_marked() {
    let quotes = ranked([940, 770, 1020], 1450);
    assert_eq!(summary(&quotes[0]), ("12", Some("Standard"), 58375, 58375));
    assert_eq!(summary(&quotes[1]), ("14", Some("Standard"), 61042, 61042));
    assert_eq!(
        descriptions(&quotes[0]),
        [
            "Fitting: pin the changes",
            "Lift the bodice lace",
            "Open the side seams",
            "Open the princess seams",
            "Let out the side seams at the waist: 10 mm left, 10 mm right",
            "Let out the princess seams at the waist: 5 mm left, 5 mm right",
            "Fitting: try the basted seams",
            "Close the side seams",
            "Close the princess seams",
            "Fitting: mark the length (lace still off: bodice)",
            "Open the waist seam",
            "Shorten the gown at the waist seam: 30 mm",
            "Close the waist seam",
            "Replace the bodice lace",
            "Fitting: try the finished gown",
        ]
    );
}

#[test]
fn only_a_girth_above_the_limit_adds_a_basted_fitting_however_much_the_length_changes() {
    for (waist, is_basted, cents) in [(765, false, 93583), (766, true, 96583)] {
        let quote = &ranked([940, waist, 1020], 1330)[0];
        assert_eq!(summary(quote), ("12", Some("Standard"), cents, cents));
        assert!(descriptions(quote).contains(&"Shorten the gown at the hem seam: 150 mm"));
        assert_eq!(descriptions(quote).contains(&"Fitting: try the basted seams"), is_basted);
    }
}

#[test]
fn lace_stays_off_for_a_basted_fitting() {
    let quote = &ranked([940, 770, 1020], 1330)[0];
    assert_eq!(summary(quote), ("12", Some("Standard"), 96583, 96583));
    let on_girths = [
        "Fitting: pin the changes",
        "Lift the bodice lace",
        "Open the side seams",
        "Open the princess seams",
        "Let out the side seams at the waist: 10 mm left, 10 mm right",
        "Let out the princess seams at the waist: 5 mm left, 5 mm right",
        "Fitting: try the basted seams",
        "Close the side seams",
        "Close the princess seams",
        "Replace the bodice lace",
    ];
    assert_eq!(descriptions(quote), [&on_girths[..], &MARKED_AND_HEMMED].concat());
}

#[test]
fn the_skirt_lace_is_back_and_the_border_still_on_when_the_length_is_marked() {
    let quote = &ranked([940, 740, 1040], 1330)[0];
    assert_eq!(summary(quote), ("12", Some("Standard"), 74625, 74625));
    let on_girths = [
        "Fitting: pin the changes",
        "Lift the skirt lace",
        "Open the side seams",
        "Let out the side seams at the hip: 10 mm left, 10 mm right",
        "Close the side seams",
        "Replace the skirt lace",
    ];
    assert_eq!(descriptions(quote), [&on_girths[..], &MARKED_AND_HEMMED].concat());
}

#[test]
fn two_pieces_over_the_girths_go_back_in_reverse_before_the_length_is_marked() {
    let quote = &ranked([960, 740, 1040], 1330)[0];
    assert_eq!(summary(quote), ("12", Some("Standard"), 94417, 94417));
    let on_girths = [
        "Fitting: pin the changes",
        "Lift the bodice lace",
        "Lift the skirt lace",
        "Open the side seams",
        "Let out the side seams at the bust: 10 mm left, 10 mm right",
        "Let out the side seams at the hip: 10 mm left, 10 mm right",
        "Close the side seams",
        "Replace the skirt lace",
        "Replace the bodice lace",
    ];
    assert_eq!(descriptions(quote), [&on_girths[..], &MARKED_AND_HEMMED].concat());
}

#[test]
fn no_lace_comes_off_before_the_marking_if_none_is_over_the_girths() {
    let quote = &ranked([945, 740, 1020], 1330)[0];
    assert_eq!(summary(quote), ("12", Some("Standard"), 71042, 71042));
    let on_girths = [
        "Fitting: pin the changes",
        "Open the zipper seam",
        "Let out the zipper seam at the bust: 5 mm",
        "Close the zipper seam",
    ];
    assert_eq!(descriptions(quote), [&on_girths[..], &MARKED_AND_HEMMED].concat());
}
