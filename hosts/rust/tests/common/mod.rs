//! What the tests share. A bride's girths are given as bust, waist and hip.
// Each file of tests is built by itself, and uses only some of these.
#![allow(dead_code)]
use stet_gown::{
    advise, stet, Advice, BadGown, Gown, Level, Measurements, Place, Quote, DEFAULT_SEARCH_STEPS,
};
use workroom::{sample_gown, WORKROOM};

/// The girths that the sample gown's size 12 fits.
pub const SIZE_12: [u16; 3] = [940, 740, 1020];

// Positions in the sample gown's `lace`.
pub const BODICE: usize = 0;
pub const SKIRT: usize = 1;
pub const BORDER: usize = 2;

/// Returns the sample gown with no other size in its chart.
pub fn only_size_12() -> Gown {
    let mut gown = sample_gown();
    gown.chart.retain(|size| size.name == "12");
    gown
}

/// Returns the sample gown with one piece of lace moved to other places.
pub fn with_lace_over(piece: usize, seams: &[&str], level: Level) -> Gown {
    let mut gown = sample_gown();
    gown.lace[piece].covers =
        seams.iter().map(|seam| Place { seam: seam.to_string(), level }).collect();
    gown
}

pub fn try_on(
    gown: &Gown,
    [bust, waist, hip]: [u16; 3],
    length: Option<u16>,
) -> Result<Advice, stet::Error<BadGown>> {
    advise(&Measurements { bust, waist, hip }, gown, &WORKROOM, DEFAULT_SEARCH_STEPS, length)
}

/// Returns the quotes for the sample gown.
pub fn ranked(girths: [u16; 3], length: u16) -> Vec<Quote> {
    try_on(&sample_gown(), girths, Some(length)).unwrap().ranked
}

/// Returns the size, the cut, the price of the work and the total.
pub fn summary(quote: &Quote) -> (&str, Option<&str>, i64, i64) {
    assert!(quote.is_cheapest);
    let cut = quote.cut.as_ref().map(|cut| cut.name.as_str());
    (&quote.size.name, cut, quote.price_cents, quote.total_cents)
}

pub fn descriptions(quote: &Quote) -> Vec<&str> {
    quote.tasks.iter().map(|task| task.description.as_str()).collect()
}
