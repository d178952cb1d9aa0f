//! The words of the caller's report.
mod common;

use common::{try_on, SIZE_12};
use stet_gown::{advise, Measurements};
use workroom::{report, sample_gown, WORKROOM};

#[test]
fn the_report_shows_a_size_surcharge_even_with_no_cut() {
    let mut gown = sample_gown();
    gown.chart[2].surcharge_cents = 2500;
    let text = report(&try_on(&gown, SIZE_12, None).unwrap());
    assert_eq!(
        text.lines().take(5).collect::<Vec<_>>(),
        [
            "Order size 12: $55.00",
            "    $30.00   45 min  Fitting: try the finished gown",
            "    $30.00           All of the work",
            "    $25.00           Surcharge for size 12",
            "Or size 14: $447.50",
        ]
    );
}

#[test]
fn the_report_says_what_might_cost_less_if_the_search_was_cut_short() {
    let with_no_steps = |[bust, waist, hip]: [u16; 3], length| {
        let bride = Measurements { bust, waist, hip };
        report(&advise(&bride, &sample_gown(), &WORKROOM, 0, length).unwrap())
    };

    let text = with_no_steps([940, 765, 1010], None);
    assert_eq!(text.lines().next(), Some("Order size 12: $422.92 (other seams might cost less)"));
    assert!(text.lines().any(|line| line == "Or size 14: $534.59 (other seams might cost less)"));
    assert_eq!(
        with_no_steps(SIZE_12, Some(1375)).lines().next(),
        Some("Order size 12 Petite: $417.92 (another cut or other seams might cost less)")
    );
}
