//! Checks that the library's answers and errors reach Rust intact.
use stet_gown::{
    advise, stet, BadGown, Level, Measurements, Seam, Shortfall, DEFAULT_SEARCH_STEPS,
};
use workroom::{sample_gown, WORKROOM};

const BRIDE: Measurements = Measurements { bust: 915, waist: 735, hip: 1005 };

#[test]
fn a_size_without_enough_spare_fabric_is_refused() {
    let advice = advise(&BRIDE, &sample_gown(), &WORKROOM, DEFAULT_SEARCH_STEPS, None).unwrap();
    assert_eq!(advice.refused[0].size.name, "8");
    assert_eq!(
        advice.refused[0].shortfalls,
        [
            Shortfall { level: Level::Bust, cut: None, needed_mm: 50, available_mm: 46 },
            Shortfall { level: Level::Waist, cut: None, needed_mm: 75, available_mm: 46 },
            Shortfall { level: Level::Hip, cut: None, needed_mm: 65, available_mm: 40 },
        ]
    );
}

#[test]
fn a_measurement_of_zero_is_rejected() {
    let result = advise(
        &Measurements { waist: 0, ..BRIDE },
        &sample_gown(),
        &WORKROOM,
        DEFAULT_SEARCH_STEPS,
        None,
    );
    assert!(matches!(result, Err(stet::Error::Call(_))));
}

#[test]
fn a_mistake_in_the_gown_arrives_as_its_own_type() {
    let mut gown = sample_gown();
    gown.lace[1].covers[0].seam = "sied".into();
    let error = advise(&BRIDE, &gown, &WORKROOM, DEFAULT_SEARCH_STEPS, None).unwrap_err();
    assert!(matches!(error, stet::Error::Failed(BadGown::UnknownSeam { .. })));
    assert_eq!(error.to_string(), "the lace 'skirt' covers 'sied', but no seam has that name");
}

#[test]
fn a_length_seam_cannot_be_a_pair_or_change_a_girth() {
    let sample = sample_gown();
    let (hem, section) = (&sample.seams[3], &sample.seams[0].bust);
    for seam in [
        Seam { is_pair: true, ..hem.clone() },
        Seam { bust: section.clone(), ..hem.clone() },
        Seam { waist: section.clone(), ..hem.clone() },
        Seam { hip: section.clone(), ..hem.clone() },
    ] {
        let mut gown = sample_gown();
        gown.seams[3] = seam;
        let error = advise(&BRIDE, &gown, &WORKROOM, DEFAULT_SEARCH_STEPS, None).unwrap_err();
        assert!(matches!(error, stet::Error::Call(_)));
        assert!(
            error.to_string().contains("a length seam can't be a pair, or change a girth"),
            "{error}"
        );
    }
}
