//! The part of a workroom's order program that asks the library which size to order.
use stet_gown::{
    Advice, ChartSize, Cut, Gown, Lace, Level, Measurements, Place, Quote, Seam, Section, Workroom,
};

pub const WORKROOM: Workroom = Workroom {
    sewing_rate: 5500,
    lace_rate: 7000,
    fitting_rate: 4000,
    fitting_minutes: 45,
    baste_over_mm: 25,
    length_leeway_mm: 10,
};

/// Returns a fitted gown. A real order program would read this from its own records.
pub fn sample_gown() -> Gown {
    let size = |name: &str, bust, waist, hip| ChartSize {
        name: name.into(),
        fits: Measurements { bust, waist, hip },
        surcharge_cents: 0,
    };
    let cut =
        |name: &str, fits_mm, surcharge_cents| Cut { name: name.into(), fits_mm, surcharge_cents };
    let section = |spare_mm, take_in_limit_mm, alter_minutes| {
        Some(Section { spare_mm, take_in_limit_mm: Some(take_in_limit_mm), alter_minutes })
    };
    let place = |seam: &str, level| Place { seam: seam.into(), level };

    Gown {
        chart: vec![
            size("8", 865, 660, 940),
            size("10", 900, 700, 980),
            size("12", 940, 740, 1020),
            size("14", 980, 780, 1060),
            size("16", 1030, 830, 1110),
        ],
        cuts: vec![cut("Petite", 1400, 5000), cut("Standard", 1480, 0), cut("Tall", 1560, 15000)],
        seams: vec![
            Seam {
                name: "side".into(),
                is_pair: true,
                open_minutes: 15,
                close_minutes: 25,
                bust: section(12, 25, 25),
                waist: section(12, 25, 20),
                hip: section(15, 30, 25),
                length: None,
            },
            Seam {
                name: "princess".into(),
                is_pair: true,
                open_minutes: 30,
                close_minutes: 45,
                bust: section(6, 12, 50),
                waist: section(6, 15, 35),
                hip: None,
                length: None,
            },
            Seam {
                name: "zipper".into(),
                is_pair: false,
                open_minutes: 25,
                close_minutes: 60,
                bust: section(10, 20, 30),
                waist: section(10, 20, 30),
                hip: section(10, 20, 30),
                length: None,
            },
            Seam {
                name: "hem".into(),
                is_pair: false,
                open_minutes: 30,
                close_minutes: 60,
                bust: None,
                waist: None,
                hip: None,
                length: Some(Section { spare_mm: 20, take_in_limit_mm: None, alter_minutes: 90 }),
            },
            Seam {
                name: "waist".into(),
                is_pair: false,
                open_minutes: 40,
                close_minutes: 60,
                bust: None,
                waist: None,
                hip: None,
                length: section(10, 40, 45),
            },
        ],
        lace: vec![
            Lace {
                name: "bodice".into(),
                covers: vec![
                    place("side", Level::Bust),
                    place("side", Level::Waist),
                    place("princess", Level::Bust),
                    place("princess", Level::Waist),
                    place("waist", Level::Length),
                ],
                lift_minutes: 40,
                replace_minutes: 110,
            },
            Lace {
                name: "skirt".into(),
                covers: vec![place("side", Level::Hip)],
                lift_minutes: 20,
                replace_minutes: 50,
            },
            Lace {
                name: "border".into(),
                covers: vec![place("hem", Level::Length)],
                lift_minutes: 90,
                replace_minutes: 210,
            },
        ],
    }
}

/// Returns the ticket for the best size, and then a line about each of the others.
pub fn report(advice: &Advice) -> String {
    let mut lines = Vec::new();
    if let Some((best, others)) = advice.ranked.split_first() {
        lines.push(format!("Order size {}", summary(best)));
        for task in &best.tasks {
            let price = dollars(task.price_cents as i64);
            lines.push(format!("  {price:>8} {:>4} min  {}", task.minutes, task.description));
        }
        lines.extend(surcharges(best));
        lines.extend(others.iter().map(|quote| format!("Or size {}", summary(quote))));
    } else {
        lines.push("No size can be altered to fit.".into());
    }

    for refusal in &advice.refused {
        lines.push(format!("Not size {}:", refusal.size.name));
        lines.extend(refusal.shortfalls.iter().map(|shortfall| format!("  {shortfall}")));
    }
    lines.join("\n")
}

fn summary(quote: &Quote) -> String {
    let (cut, others) = match &quote.cut {
        Some(cut) => (format!(" {}", cut.name), "another cut or other seams"),
        None => (String::new(), "other seams"),
    };
    let doubt =
        if quote.is_cheapest { String::new() } else { format!(" ({others} might cost less)") };
    format!("{}{cut}: {}{doubt}", quote.size.name, dollars(quote.total_cents))
}

/// Returns the lines that add up to a quote's total, unless it has no cut and is only its tasks.
fn surcharges(quote: &Quote) -> Vec<String> {
    if quote.cut.is_none() && quote.size_surcharge_cents == 0 {
        return Vec::new();
    }

    let line = |cents: i64, label: &str| format!("  {:>8} {:8}  {label}", dollars(cents), "");
    let mut lines = vec![
        line(quote.price_cents, "All of the work"),
        line(quote.size_surcharge_cents.into(), &format!("Surcharge for size {}", quote.size.name)),
    ];
    if let Some(cut) = &quote.cut {
        lines.push(line(
            quote.cut_surcharge_cents.into(),
            &format!("Surcharge for the {} cut", cut.name),
        ));
    }
    lines
}

fn dollars(cents: i64) -> String {
    format!("${}.{:02}", cents / 100, cents % 100)
}
