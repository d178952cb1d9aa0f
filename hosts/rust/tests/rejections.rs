//! Mistakes in a call, which get an error and no advice.
mod common;

use common::{only_size_12, try_on, with_lace_over, BODICE, BORDER, SIZE_12, SKIRT};
use stet_gown::{stet, BadGown, Gown, Lace, Level, Place, Seam};
use workroom::sample_gown;

/// Returns the words that a call is rejected with.
fn rejection(gown: &Gown, girths: [u16; 3], length: Option<u16>) -> String {
    try_on(gown, girths, length).unwrap_err().to_string()
}

#[test]
fn a_measurement_of_zero_is_rejected() {
    let result = try_on(&sample_gown(), [915, 0, 1005], None);
    assert!(matches!(result, Err(stet::Error::Call(_))));
}

#[test]
fn a_length_seam_cannot_be_a_pair_or_change_a_girth() {
    let sample = sample_gown();
    let (hem, section) = (&sample.seams[3], &sample.seams[0].bust);
    for seam in [
        Seam { is_pair: true, ..hem.clone() },
        Seam { bust: section.clone(), ..hem.clone() },
        Seam { waist: section.clone(), ..hem.clone() },
        Seam { hip: section.clone(), ..hem.clone() },
    ] {
        let mut gown = sample_gown();
        gown.seams[3] = seam;
        let error = try_on(&gown, [915, 735, 1005], None).unwrap_err();
        assert!(matches!(error, stet::Error::Call(_)));
        assert!(
            error.to_string().contains("a length seam can't be a pair, or change a girth"),
            "{error}"
        );
    }
}

#[test]
fn a_mistake_in_the_gown_arrives_as_its_own_type() {
    let mut gown = sample_gown();
    gown.lace[SKIRT].covers[0].seam = "sied".into();
    let error = try_on(&gown, [915, 735, 1005], None).unwrap_err();
    assert!(matches!(error, stet::Error::Failed(BadGown::UnknownSeam { .. })));
    assert_eq!(error.to_string(), "the lace 'skirt' covers 'sied', but no seam has that name");
}

#[test]
fn a_mistake_about_the_length_is_rejected_with_its_reason() {
    let reason = |change: fn(&mut Gown), length| {
        let mut gown = sample_gown();
        change(&mut gown);
        rejection(&gown, SIZE_12, Some(length))
    };

    assert_eq!(
        reason(|gown| gown.cuts.push(gown.cuts[2].clone()), 1450),
        "two cuts are named 'Tall'"
    );
    assert_eq!(
        reason(|gown| gown.seams[3].name = "side".into(), 1450),
        "two seams are named 'side'"
    );
    assert!(reason(|_| {}, 0).contains("length: 0 isn't a Length"));
    assert_eq!(
        reason(|gown| gown.cuts.clear(), 1450),
        "the bride's length is given, but the gown has no cuts"
    );
}

#[test]
fn lace_at_the_length_of_a_girth_seam_is_rejected_whoever_the_bride_is() {
    let gown = with_lace_over(SKIRT, &["side"], Level::Length);
    for hip in [1040, 1020] {
        assert_eq!(
            rejection(&gown, [940, 740, hip], None),
            "the lace 'skirt' covers 'side' at the length, but that seam has no length section"
        );
    }
}

#[test]
fn a_copy_of_a_seam_cannot_lend_a_size_more_fabric() {
    let advice = try_on(&only_size_12(), [940, 740, 1080], None).unwrap();
    assert!(advice.ranked.is_empty());
    assert_eq!(
        advice.refused[0].shortfalls[0].to_string(),
        "the hip would have to be let out by 60 mm, and the seams allow 40 mm"
    );

    for name in ["Side", "side "] {
        let mut gown = only_size_12();
        gown.seams.push(Seam { name: name.into(), ..gown.seams[0].clone() });
        assert_eq!(
            rejection(&gown, [940, 740, 1080], None),
            format!("two seams are named '{name}'")
        );
    }
}

#[test]
fn a_copy_of_a_piece_of_lace_is_rejected() {
    let mut gown = only_size_12();
    gown.lace.push(Lace { name: "Skirt".into(), ..gown.lace[SKIRT].clone() });
    assert_eq!(rejection(&gown, [940, 740, 1080], None), "two pieces of lace are named 'Skirt'");
}

#[test]
fn of_several_mistakes_the_kind_decides_which_is_reported() {
    let mut gown = with_lace_over(BODICE, &["side"], Level::Length);
    gown.lace[BORDER].covers = vec![Place { seam: "hme".into(), level: Level::Length }];
    assert_eq!(
        rejection(&gown, SIZE_12, None),
        "the lace 'border' covers 'hme', but no seam has that name"
    );

    gown.seams.push(gown.seams[0].clone());
    assert_eq!(rejection(&gown, SIZE_12, None), "two seams are named 'side'");

    gown.cuts.push(gown.cuts[2].clone());
    assert_eq!(rejection(&gown, SIZE_12, None), "two cuts are named 'Tall'");
}
