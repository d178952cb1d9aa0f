//! Describes a gown with two sizes, and prints the size to order and its tasks.
use stet_gown::*;

fn main() -> Result<(), Box<dyn std::error::Error>> {
    let section = Some(Section { spare_mm: 12, take_in_limit_mm: Some(25), alter_minutes: 20 });
    let size = |name: &str, bust, waist, hip, surcharge_cents| ChartSize {
        name: name.into(),
        fits: Measurements { bust, waist, hip },
        surcharge_cents,
    };
    let gown = Gown {
        chart: vec![size("10", 900, 700, 980, 0), size("12", 940, 740, 1020, 3000)],
        cuts: vec![
            Cut { name: "Standard".into(), fits_mm: 1480, surcharge_cents: 0 },
            Cut { name: "Tall".into(), fits_mm: 1560, surcharge_cents: 15000 },
        ],
        seams: vec![
            Seam {
                name: "side".into(),
                is_pair: true,
                open_minutes: 15,
                close_minutes: 25,
                bust: section.clone(),
                waist: section.clone(),
                hip: section,
                length: None,
            },
            Seam {
                name: "hem".into(),
                is_pair: false,
                open_minutes: 30,
                close_minutes: 60,
                bust: None,
                waist: None,
                hip: None,
                length: Some(Section { spare_mm: 20, take_in_limit_mm: None, alter_minutes: 90 }),
            },
        ],
        lace: vec![Lace {
            name: "bodice".into(),
            covers: vec![Place { seam: "side".into(), level: Level::Bust }],
            lift_minutes: 40,
            replace_minutes: 110,
        }],
    };
    // Rates are in cents an hour.
    let workroom = Workroom {
        sewing_rate: 5500,
        lace_rate: 7000,
        fitting_rate: 4000,
        fitting_minutes: 45,
        baste_over_mm: 25,
        length_leeway_mm: 10,
    };

    let bride = Measurements { bust: 900, waist: 720, hip: 1000 };
    let advice = advise(&bride, &gown, &workroom, DEFAULT_SEARCH_STEPS, Some(1450))?;
    let best = advice.ranked.first().ok_or("no size can be altered to fit")?;
    let cut = best.cut.as_ref().map_or("any", |cut| &cut.name);
    println!("Order size {} ({cut} cut), for {} cents", best.size.name, best.total_cents);
    for task in &best.tasks {
        println!("{}", task.description);
    }
    Ok(())
}
