//! How the length seams bring a cut to the bride's length.
mod common;

use common::{descriptions, ranked, summary, SIZE_12};

#[test]
fn two_length_seams_share_a_lengthening() {
    let quote = &ranked(SIZE_12, 1584)[0];
    assert_eq!(summary(quote), ("12", Some("Tall"), 88292, 103292));
    assert_eq!(
        descriptions(quote),
        [
            "Fitting: pin the changes",
            "Lift the bodice lace",
            "Lift the border lace",
            "Open the hem seam",
            "Open the waist seam",
            "Lengthen the gown at the hem seam: 16 mm",
            "Lengthen the gown at the waist seam: 8 mm",
            "Close the hem seam",
            "Close the waist seam",
            "Replace the border lace",
            "Replace the bodice lace",
            "Fitting: try the finished gown",
        ]
    );
}

#[test]
fn the_longest_length_in_reach_takes_all_of_the_spare_fabric() {
    let quote = &ranked(SIZE_12, 1590)[0];
    assert_eq!(summary(quote), ("12", Some("Tall"), 88292, 103292));
    assert!(descriptions(quote).contains(&"Lengthen the gown at the hem seam: 20 mm"));
    assert!(descriptions(quote).contains(&"Lengthen the gown at the waist seam: 10 mm"));
}

#[test]
fn a_hem_with_no_limit_takes_even_a_length_that_was_typed_in_centimeters() {
    let quote = &ranked(SIZE_12, 148)[0];
    assert_eq!(summary(quote), ("12", Some("Standard"), 57500, 57500));
    assert!(descriptions(quote).contains(&"Shorten the gown at the hem seam: 1332 mm"));
}
