//! Which size comes first.
mod common;

use common::{summary, try_on};
use workroom::sample_gown;

#[test]
fn a_surcharge_can_put_a_size_behind_one_that_needs_more_work() {
    let mut gown = sample_gown();
    gown.chart[2].surcharge_cents = 3000;

    let tall = try_on(&gown, [940, 765, 1010], Some(1550)).unwrap().ranked;
    assert_eq!(summary(&tall[0]), ("14", Some("Tall"), 44750, 59750));
    assert_eq!(summary(&tall[1]), ("12", Some("Tall"), 42292, 60292));

    let no_length = try_on(&gown, [940, 765, 1010], None).unwrap().ranked;
    assert_eq!(summary(&no_length[0]), ("14", None, 44750, 44750));
    assert_eq!(summary(&no_length[1]), ("12", None, 42292, 45292));
}
