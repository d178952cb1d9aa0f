//! Sizes that can't be altered to fit.
mod common;

use common::{try_on, SIZE_12};
use stet_gown::{Level, Shortfall};
use workroom::sample_gown;

#[test]
fn a_size_without_enough_spare_fabric_is_refused() {
    let advice = try_on(&sample_gown(), [915, 735, 1005], None).unwrap();
    assert_eq!(advice.refused[0].size.name, "8");
    assert_eq!(
        advice.refused[0].shortfalls,
        [
            Shortfall { level: Level::Bust, cut: None, needed_mm: 50, available_mm: 46 },
            Shortfall { level: Level::Waist, cut: None, needed_mm: 75, available_mm: 46 },
            Shortfall { level: Level::Hip, cut: None, needed_mm: 65, available_mm: 40 },
        ]
    );
}

#[test]
fn every_size_is_refused_if_no_cut_can_reach_her_length() {
    let advice = try_on(&sample_gown(), SIZE_12, Some(1591)).unwrap();
    assert_eq!((advice.ranked.len(), advice.refused.len()), (0, 5));

    let reasons = |size: &str| -> Vec<String> {
        let refusal = advice.refused.iter().find(|each| each.size.name == size).unwrap();
        refusal.shortfalls.iter().map(|shortfall| shortfall.to_string()).collect()
    };
    let too_short = "the Tall cut would have to be lengthened by 31 mm, and the seams allow 30 mm";
    assert_eq!(reasons("12"), [too_short]);
    assert_eq!(
        reasons("8"),
        [
            "the bust would have to be let out by 75 mm, and the seams allow 46 mm",
            "the waist would have to be let out by 80 mm, and the seams allow 46 mm",
            "the hip would have to be let out by 80 mm, and the seams allow 40 mm",
            too_short,
        ]
    );
}
