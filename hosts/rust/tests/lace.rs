//! Which lace has to come off, and in what order.
mod common;

use common::{
    descriptions, only_size_12, ranked, summary, try_on, with_lace_over, BODICE, BORDER, SIZE_12,
    SKIRT,
};
use stet_gown::{Lace, Level, Place, Quote};
use workroom::sample_gown;

fn lace_descriptions(quote: &Quote) -> Vec<&str> {
    descriptions(quote).into_iter().filter(|words| words.contains("lace")).collect()
}

#[test]
fn lace_that_comes_off_for_the_length_changes_the_seam_for_the_bust() {
    let quote = &ranked([950, 740, 1020], 1450)[0];
    assert_eq!(summary(quote), ("12", Some("Standard"), 45751, 45751));
    let tasks: Vec<_> =
        quote.tasks.iter().map(|task| (task.description.as_str(), task.price_cents)).collect();
    assert_eq!(
        tasks,
        [
            ("Fitting: pin the changes", 3000),
            ("Lift the bodice lace", 4667),
            ("Open the side seams", 1375),
            ("Let out the side seams at the bust: 5 mm left, 5 mm right", 2292),
            ("Close the side seams", 2292),
            ("Fitting: mark the length (lace still off: bodice)", 3000),
            ("Open the waist seam", 3667),
            ("Shorten the gown at the waist seam: 30 mm", 4125),
            ("Close the waist seam", 5500),
            ("Replace the bodice lace", 12833),
            ("Fitting: try the finished gown", 3000),
        ]
    );

    let no_length = &try_on(&sample_gown(), [950, 740, 1020], None).unwrap().ranked[0];
    assert_eq!(summary(no_length), ("12", None, 16542, 16542));
    assert!(descriptions(no_length).contains(&"Let out the zipper seam at the bust: 10 mm"));
}

#[test]
fn lace_may_name_a_girth_where_its_seam_cannot_be_altered() {
    let gown = with_lace_over(SKIRT, &["side", "princess"], Level::Hip);
    let best = &try_on(&gown, [940, 740, 1040], None).unwrap().ranked[0];
    assert_eq!((best.size.name.as_str(), best.total_cents), ("12", 20125));
}

#[test]
fn lace_that_names_the_hem_at_the_hip_still_covers_it() {
    let gown = with_lace_over(BORDER, &["hem"], Level::Hip);
    let best = &try_on(&gown, SIZE_12, Some(1330)).unwrap().ranked[0];
    assert_eq!((best.size.name.as_str(), best.total_cents), ("12", 57500));
    assert_eq!(best.cut.as_ref().unwrap().name, "Standard");
    for words in ["Lift the border lace", "Replace the border lace"] {
        assert!(best.tasks.iter().any(|task| task.description == words));
    }
}

#[test]
fn a_top_piece_that_lists_the_places_beneath_it_comes_off_first_and_goes_back_last() {
    let mut gown = sample_gown();
    let covers = gown.lace[BODICE].covers.clone();
    gown.lace
        .insert(0, Lace { name: "motif".into(), covers, lift_minutes: 5, replace_minutes: 10 });

    let quote = &try_on(&gown, [950, 740, 1020], Some(1450)).unwrap().ranked[0];
    assert_eq!(summary(quote), ("12", Some("Standard"), 47501, 47501));
    assert_eq!(
        lace_descriptions(quote),
        [
            "Lift the motif lace",
            "Lift the bodice lace",
            "Fitting: mark the length (lace still off: motif, bodice)",
            "Replace the bodice lace",
            "Replace the motif lace",
        ]
    );
}

#[test]
fn a_quote_with_no_marking_has_its_lace_off_from_the_pinning_to_the_final_fitting() {
    let quote = &try_on(&only_size_12(), SIZE_12, Some(1375)).unwrap().ranked[0];
    assert_eq!(summary(quote), ("12", Some("Petite"), 36792, 41792));
    assert_eq!(
        descriptions(quote),
        [
            "Fitting: pin the changes",
            "Lift the bodice lace",
            "Open the waist seam",
            "Shorten the gown at the waist seam: 25 mm",
            "Close the waist seam",
            "Replace the bodice lace",
            "Fitting: try the finished gown",
        ]
    );
}

#[test]
fn the_marking_names_each_piece_that_is_still_off_and_none_that_is_back_on() {
    let mut gown = only_size_12();
    gown.lace.push(Lace {
        name: "belt".into(),
        covers: vec![
            Place { seam: "side".into(), level: Level::Bust },
            Place { seam: "waist".into(), level: Level::Length },
        ],
        lift_minutes: 10,
        replace_minutes: 20,
    });

    let quote = &try_on(&gown, [960, 740, 1040], Some(1450)).unwrap().ranked[0];
    assert_eq!(summary(quote), ("12", Some("Standard"), 59709, 59709));
    assert_eq!(
        lace_descriptions(quote),
        [
            "Lift the bodice lace",
            "Lift the skirt lace",
            "Lift the belt lace",
            "Replace the skirt lace",
            "Fitting: mark the length (lace still off: bodice, belt)",
            "Replace the belt lace",
            "Replace the bodice lace",
        ]
    );
}

#[test]
fn lace_over_an_unaltered_level_of_a_girth_seam_waits_for_the_length() {
    let quote = &try_on(&only_size_12(), [940, 740, 1040], Some(1584)).unwrap().ranked[0];
    assert_eq!(summary(quote), ("12", Some("Tall"), 105417, 120417));
    assert_eq!(
        descriptions(quote),
        [
            "Fitting: pin the changes",
            "Lift the skirt lace",
            "Open the side seams",
            "Let out the side seams at the hip: 10 mm left, 10 mm right",
            "Close the side seams",
            "Replace the skirt lace",
            "Fitting: mark the length",
            "Lift the bodice lace",
            "Lift the border lace",
            "Open the hem seam",
            "Open the waist seam",
            "Lengthen the gown at the hem seam: 16 mm",
            "Lengthen the gown at the waist seam: 8 mm",
            "Close the hem seam",
            "Close the waist seam",
            "Replace the border lace",
            "Replace the bodice lace",
            "Fitting: try the finished gown",
        ]
    );
}
