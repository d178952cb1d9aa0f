//! The owner's examples of mistakes in the sample gown, and of what only looks like one.
use stet_gown::{
    advise, Advice, Gown, Lace, Level, Measurements, Place, Seam, DEFAULT_SEARCH_STEPS,
};
use workroom::{sample_gown, WORKROOM};

const BODICE: usize = 0;
const SKIRT: usize = 1;
const BORDER: usize = 2;

/// Advises a bride who's a size 12 above the hip, or returns the words of the rejection.
fn try_on(gown: &Gown, hip: u16, length: Option<u16>) -> Result<Advice, String> {
    let bride = Measurements { bust: 940, waist: 740, hip };
    advise(&bride, gown, &WORKROOM, DEFAULT_SEARCH_STEPS, length).map_err(|error| error.to_string())
}

fn with_lace_over(piece: usize, seams: &[&str], level: Level) -> Gown {
    let mut gown = sample_gown();
    gown.lace[piece].covers =
        seams.iter().map(|seam| Place { seam: seam.to_string(), level }).collect();
    gown
}

#[test]
fn lace_at_the_length_of_a_girth_seam_is_rejected_whoever_the_bride_is() {
    let gown = with_lace_over(SKIRT, &["side"], Level::Length);
    for hip in [1040, 1020] {
        assert_eq!(
            try_on(&gown, hip, None).map(|advice| advice.ranked[0].total_cents).unwrap_err(),
            "the lace 'skirt' covers 'side' at the length, but that seam has no length section"
        );
    }
}

#[test]
fn lace_may_name_a_girth_where_its_seam_cannot_be_altered() {
    let gown = with_lace_over(SKIRT, &["side", "princess"], Level::Hip);
    let best = &try_on(&gown, 1040, None).unwrap().ranked[0];
    assert_eq!((best.size.name.as_str(), best.total_cents), ("12", 20125));
}

#[test]
fn lace_that_names_the_hem_at_the_hip_still_covers_it() {
    let gown = with_lace_over(BORDER, &["hem"], Level::Hip);
    let best = &try_on(&gown, 1020, Some(1330)).unwrap().ranked[0];
    assert_eq!((best.size.name.as_str(), best.total_cents), ("12", 57500));
    assert_eq!(best.cut.as_ref().unwrap().name, "Standard");
    for words in ["Lift the border lace", "Replace the border lace"] {
        assert!(best.tasks.iter().any(|task| task.description == words));
    }
}

fn in_size_12() -> Gown {
    let mut gown = sample_gown();
    gown.chart.retain(|size| size.name == "12");
    gown
}

#[test]
fn a_copy_of_a_seam_cannot_lend_a_size_more_fabric() {
    let advice = try_on(&in_size_12(), 1080, None).unwrap();
    assert!(advice.ranked.is_empty());
    assert_eq!(
        advice.refused[0].shortfalls[0].to_string(),
        "the hip would have to be let out by 60 mm, and the seams allow 40 mm"
    );

    for name in ["Side", "side "] {
        let mut gown = in_size_12();
        gown.seams.push(Seam { name: name.into(), ..gown.seams[0].clone() });
        assert_eq!(
            try_on(&gown, 1080, None).map(|advice| advice.ranked[0].total_cents),
            Err(format!("two seams are named '{name}'"))
        );
    }
}

#[test]
fn a_copy_of_a_piece_of_lace_is_rejected() {
    let mut gown = in_size_12();
    gown.lace.push(Lace { name: "Skirt".into(), ..gown.lace[SKIRT].clone() });
    assert_eq!(try_on(&gown, 1080, None).unwrap_err(), "two pieces of lace are named 'Skirt'");
}

#[test]
fn of_several_mistakes_the_kind_decides_which_is_reported() {
    let mut gown = with_lace_over(BODICE, &["side"], Level::Length);
    gown.lace[BORDER].covers = vec![Place { seam: "hme".into(), level: Level::Length }];
    assert_eq!(
        try_on(&gown, 1020, None).unwrap_err(),
        "the lace 'border' covers 'hme', but no seam has that name"
    );

    gown.seams.push(gown.seams[0].clone());
    assert_eq!(try_on(&gown, 1020, None).unwrap_err(), "two seams are named 'side'");

    gown.cuts.push(gown.cuts[2].clone());
    assert_eq!(try_on(&gown, 1020, None).unwrap_err(), "two cuts are named 'Tall'");
}
