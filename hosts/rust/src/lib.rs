//! The part of a workroom's order program that asks the library which size to order.
use stet_gown::{ChartSize, Gown, Measurements, Seam, Section};

/// Returns a fitted gown. A real order program would read this from its own records.
pub fn sample_gown() -> Gown {
    let size = |name: &str, bust, waist, hip| ChartSize {
        name: name.into(),
        fits: Measurements { bust, waist, hip },
    };
    let section = |spare_mm, take_in_limit_mm| {
        Some(Section { spare_mm, take_in_limit_mm: Some(take_in_limit_mm) })
    };

    Gown {
        chart: vec![
            size("8", 865, 660, 940),
            size("10", 900, 700, 980),
            size("12", 940, 740, 1020),
            size("14", 980, 780, 1060),
            size("16", 1030, 830, 1110),
        ],
        seams: vec![
            Seam {
                name: "side".into(),
                is_pair: true,
                bust: section(12, 25),
                waist: section(12, 25),
                hip: section(15, 30),
            },
            Seam {
                name: "princess".into(),
                is_pair: true,
                bust: section(6, 12),
                waist: section(6, 15),
                hip: None,
            },
            Seam {
                name: "zipper".into(),
                is_pair: false,
                bust: section(10, 20),
                waist: section(10, 20),
                hip: section(10, 20),
            },
        ],
    }
}
