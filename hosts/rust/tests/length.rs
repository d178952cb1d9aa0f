//! The owner's worked examples of choosing a cut, quoting the hem and marking it, on the sample gown.
use stet_gown::{
    advise, stet, Advice, BadGown, Cut, Gown, Lace, Level, Measurements, Place, Quote,
    DEFAULT_SEARCH_STEPS,
};
use workroom::{report, sample_gown, WORKROOM};

const SIZE_12: [u16; 3] = [940, 740, 1020];

fn try_on(
    gown: &Gown,
    [bust, waist, hip]: [u16; 3],
    length: Option<u16>,
) -> Result<Advice, stet::Error<BadGown>> {
    advise(&Measurements { bust, waist, hip }, gown, &WORKROOM, DEFAULT_SEARCH_STEPS, length)
}

fn ranked(girths: [u16; 3], length: u16) -> Vec<Quote> {
    try_on(&sample_gown(), girths, Some(length)).unwrap().ranked
}

/// Returns the size, the cut, the price of the work and the total.
fn summary(quote: &Quote) -> (&str, Option<&str>, i64, i64) {
    assert!(quote.is_cheapest);
    let cut = quote.cut.as_ref().map(|cut| cut.name.as_str());
    (&quote.size.name, cut, quote.price_cents, quote.total_cents)
}

fn steps(quote: &Quote) -> Vec<&str> {
    quote.tasks.iter().map(|task| task.description.as_str()).collect()
}

#[test]
fn a_cut_is_left_alone_within_the_leeway_and_altered_in_full_beyond_it() {
    let within = &ranked(SIZE_12, 1470)[0];
    assert_eq!(summary(within), ("12", Some("Standard"), 3000, 3000));
    assert_eq!(steps(within), ["Fitting: try the finished gown"]);

    let beyond = &ranked(SIZE_12, 1469)[0];
    assert_eq!(summary(beyond), ("12", Some("Standard"), 36792, 36792));
    assert_eq!(
        steps(beyond),
        [
            "Fitting: pin the changes",
            "Lift the bodice lace",
            "Open the waist seam",
            "Shorten the gown at the waist seam: 11 mm",
            "Close the waist seam",
            "Replace the bodice lace",
            "Fitting: try the finished gown",
        ]
    );
}

#[test]
fn petite_is_only_worth_its_surcharge_if_it_spares_the_border() {
    let petite = &ranked(SIZE_12, 1375)[0];
    assert_eq!(summary(petite), ("12", Some("Petite"), 36792, 41792));
    assert_eq!((petite.size_surcharge_cents, petite.cut_surcharge_cents), (0, 5000));
    assert!(steps(petite).contains(&"Shorten the gown at the waist seam: 25 mm"));

    let standard = &ranked(SIZE_12, 1330)[0];
    assert_eq!(summary(standard), ("12", Some("Standard"), 57500, 57500));
    assert_eq!(
        steps(standard),
        [
            "Fitting: pin the changes",
            "Lift the border lace",
            "Open the hem seam",
            "Shorten the gown at the hem seam: 150 mm",
            "Close the hem seam",
            "Replace the border lace",
            "Fitting: try the finished gown",
        ]
    );

    let mut only_petite = sample_gown();
    only_petite.cuts.truncate(1);
    assert_eq!(try_on(&only_petite, SIZE_12, Some(1330)).unwrap().ranked[0].total_cents, 62500);
}

#[test]
fn lace_that_comes_off_for_the_length_changes_the_seam_for_the_bust() {
    let quote = &ranked([950, 740, 1020], 1450)[0];
    assert_eq!(summary(quote), ("12", Some("Standard"), 45751, 45751));
    let tasks: Vec<_> =
        quote.tasks.iter().map(|task| (task.description.as_str(), task.price_cents)).collect();
    assert_eq!(
        tasks,
        [
            ("Fitting: pin the changes", 3000),
            ("Lift the bodice lace", 4667),
            ("Open the side seams", 1375),
            ("Let out the side seams at the bust: 5 mm left, 5 mm right", 2292),
            ("Close the side seams", 2292),
            ("Fitting: mark the length (lace still off: bodice)", 3000),
            ("Open the waist seam", 3667),
            ("Shorten the gown at the waist seam: 30 mm", 4125),
            ("Close the waist seam", 5500),
            ("Replace the bodice lace", 12833),
            ("Fitting: try the finished gown", 3000),
        ]
    );

    let no_length = &try_on(&sample_gown(), [950, 740, 1020], None).unwrap().ranked[0];
    assert_eq!(summary(no_length), ("12", None, 16542, 16542));
    assert!(steps(no_length).contains(&"Let out the zipper seam at the bust: 10 mm"));
}

#[test]
fn the_girth_is_basted_and_closed_before_the_length_is_marked() {
    let quotes = ranked([940, 770, 1020], 1450);
    assert_eq!(summary(&quotes[0]), ("12", Some("Standard"), 58375, 58375));
    assert_eq!(summary(&quotes[1]), ("14", Some("Standard"), 61042, 61042));
    assert_eq!(
        steps(&quotes[0]),
        [
            "Fitting: pin the changes",
            "Lift the bodice lace",
            "Open the side seams",
            "Open the princess seams",
            "Let out the side seams at the waist: 10 mm left, 10 mm right",
            "Let out the princess seams at the waist: 5 mm left, 5 mm right",
            "Fitting: try the basted seams",
            "Close the side seams",
            "Close the princess seams",
            "Fitting: mark the length (lace still off: bodice)",
            "Open the waist seam",
            "Shorten the gown at the waist seam: 30 mm",
            "Close the waist seam",
            "Replace the bodice lace",
            "Fitting: try the finished gown",
        ]
    );
}

#[test]
fn two_length_seams_share_a_lengthening() {
    let quote = &ranked(SIZE_12, 1584)[0];
    assert_eq!(summary(quote), ("12", Some("Tall"), 88292, 103292));
    assert_eq!(
        steps(quote),
        [
            "Fitting: pin the changes",
            "Lift the bodice lace",
            "Lift the border lace",
            "Open the hem seam",
            "Open the waist seam",
            "Lengthen the gown at the hem seam: 16 mm",
            "Lengthen the gown at the waist seam: 8 mm",
            "Close the hem seam",
            "Close the waist seam",
            "Replace the border lace",
            "Replace the bodice lace",
            "Fitting: try the finished gown",
        ]
    );
}

#[test]
fn every_size_is_refused_if_no_cut_can_reach_her_length() {
    let advice = try_on(&sample_gown(), SIZE_12, Some(1591)).unwrap();
    assert_eq!((advice.ranked.len(), advice.refused.len()), (0, 5));

    let reasons = |size: &str| -> Vec<String> {
        let refusal = advice.refused.iter().find(|each| each.size.name == size).unwrap();
        refusal.shortfalls.iter().map(|shortfall| shortfall.to_string()).collect()
    };
    let too_short = "the Tall cut would have to be lengthened by 31 mm, and the seams allow 30 mm";
    assert_eq!(reasons("12"), [too_short]);
    assert_eq!(
        reasons("8"),
        [
            "the bust would have to be let out by 75 mm, and the seams allow 46 mm",
            "the waist would have to be let out by 80 mm, and the seams allow 46 mm",
            "the hip would have to be let out by 80 mm, and the seams allow 40 mm",
            too_short,
        ]
    );
}

#[test]
fn a_surcharge_can_put_a_size_behind_one_that_needs_more_work() {
    let mut gown = sample_gown();
    gown.chart[2].surcharge_cents = 3000;

    let tall = try_on(&gown, [940, 765, 1010], Some(1550)).unwrap().ranked;
    assert_eq!(summary(&tall[0]), ("14", Some("Tall"), 44750, 59750));
    assert_eq!(summary(&tall[1]), ("12", Some("Tall"), 42292, 60292));

    let no_length = try_on(&gown, [940, 765, 1010], None).unwrap().ranked;
    assert_eq!(summary(&no_length[0]), ("14", None, 44750, 44750));
    assert_eq!(summary(&no_length[1]), ("12", None, 42292, 45292));
}

#[test]
fn the_report_shows_a_size_surcharge_even_with_no_cut() {
    let mut gown = sample_gown();
    gown.chart[2].surcharge_cents = 2500;
    let text = report(&try_on(&gown, SIZE_12, None).unwrap());
    assert_eq!(
        text.lines().take(5).collect::<Vec<_>>(),
        [
            "Order size 12: $55.00",
            "    $30.00   45 min  Fitting: try the finished gown",
            "    $30.00           All of the work",
            "    $25.00           Surcharge for size 12",
            "Or size 14: $447.50",
        ]
    );
}

#[test]
fn a_mistake_about_the_length_is_rejected_with_its_reason() {
    let reason = |change: fn(&mut Gown), length| {
        let mut gown = sample_gown();
        change(&mut gown);
        try_on(&gown, SIZE_12, Some(length)).unwrap_err().to_string()
    };

    assert_eq!(
        reason(|gown| gown.cuts.push(gown.cuts[2].clone()), 1450),
        "two cuts are named 'Tall'"
    );
    assert_eq!(
        reason(|gown| gown.seams[3].name = "side".into(), 1450),
        "two seams are named 'side'"
    );
    assert!(reason(|_| {}, 0).contains("length: 0 isn't a Length"));
    assert_eq!(
        reason(|gown| gown.cuts.clear(), 1450),
        "the bride's length is given, but the gown has no cuts"
    );
}

/// How a quote ends if a girth is altered, and the Standard cut is hemmed to 1330 mm.
const MARKED_AND_HEMMED: [&str; 7] = [
    "Fitting: mark the length",
    "Lift the border lace",
    "Open the hem seam",
    "Shorten the gown at the hem seam: 150 mm",
    "Close the hem seam",
    "Replace the border lace",
    "Fitting: try the finished gown",
];

#[test]
fn the_skirt_lace_is_back_and_the_border_still_on_when_the_length_is_marked() {
    let quote = &ranked([940, 740, 1040], 1330)[0];
    assert_eq!(summary(quote), ("12", Some("Standard"), 74625, 74625));
    let on_girths = [
        "Fitting: pin the changes",
        "Lift the skirt lace",
        "Open the side seams",
        "Let out the side seams at the hip: 10 mm left, 10 mm right",
        "Close the side seams",
        "Replace the skirt lace",
    ];
    assert_eq!(steps(quote), [&on_girths[..], &MARKED_AND_HEMMED].concat());
}

#[test]
fn two_pieces_over_the_girths_go_back_in_reverse_before_the_length_is_marked() {
    let quote = &ranked([960, 740, 1040], 1330)[0];
    assert_eq!(summary(quote), ("12", Some("Standard"), 94417, 94417));
    let on_girths = [
        "Fitting: pin the changes",
        "Lift the bodice lace",
        "Lift the skirt lace",
        "Open the side seams",
        "Let out the side seams at the bust: 10 mm left, 10 mm right",
        "Let out the side seams at the hip: 10 mm left, 10 mm right",
        "Close the side seams",
        "Replace the skirt lace",
        "Replace the bodice lace",
    ];
    assert_eq!(steps(quote), [&on_girths[..], &MARKED_AND_HEMMED].concat());
}

#[test]
fn lace_stays_off_for_a_basted_fitting() {
    let quote = &ranked([940, 770, 1020], 1330)[0];
    assert_eq!(summary(quote), ("12", Some("Standard"), 96583, 96583));
    let on_girths = [
        "Fitting: pin the changes",
        "Lift the bodice lace",
        "Open the side seams",
        "Open the princess seams",
        "Let out the side seams at the waist: 10 mm left, 10 mm right",
        "Let out the princess seams at the waist: 5 mm left, 5 mm right",
        "Fitting: try the basted seams",
        "Close the side seams",
        "Close the princess seams",
        "Replace the bodice lace",
    ];
    assert_eq!(steps(quote), [&on_girths[..], &MARKED_AND_HEMMED].concat());
}

#[test]
fn no_lace_comes_off_before_the_marking_if_none_is_over_the_girths() {
    let quote = &ranked([945, 740, 1020], 1330)[0];
    assert_eq!(summary(quote), ("12", Some("Standard"), 71042, 71042));
    let on_girths = [
        "Fitting: pin the changes",
        "Open the zipper seam",
        "Let out the zipper seam at the bust: 5 mm",
        "Close the zipper seam",
    ];
    assert_eq!(steps(quote), [&on_girths[..], &MARKED_AND_HEMMED].concat());
}

fn in_size_12(girths: [u16; 3], length: u16) -> Quote {
    let mut gown = sample_gown();
    gown.chart.retain(|size| size.name == "12");
    try_on(&gown, girths, Some(length)).unwrap().ranked.remove(0)
}

#[test]
fn lace_over_an_unaltered_level_of_a_girth_seam_waits_for_the_length() {
    let quote = &in_size_12([940, 740, 1040], 1584);
    assert_eq!(summary(quote), ("12", Some("Tall"), 105417, 120417));
    assert_eq!(
        steps(quote),
        [
            "Fitting: pin the changes",
            "Lift the skirt lace",
            "Open the side seams",
            "Let out the side seams at the hip: 10 mm left, 10 mm right",
            "Close the side seams",
            "Replace the skirt lace",
            "Fitting: mark the length",
            "Lift the bodice lace",
            "Lift the border lace",
            "Open the hem seam",
            "Open the waist seam",
            "Lengthen the gown at the hem seam: 16 mm",
            "Lengthen the gown at the waist seam: 8 mm",
            "Close the hem seam",
            "Close the waist seam",
            "Replace the border lace",
            "Replace the bodice lace",
            "Fitting: try the finished gown",
        ]
    );
}

#[test]
fn a_quote_with_no_marking_has_its_lace_off_from_the_pinning_to_the_final_fitting() {
    let quote = &in_size_12(SIZE_12, 1375);
    assert_eq!(summary(quote), ("12", Some("Petite"), 36792, 41792));
    assert_eq!(
        steps(quote),
        [
            "Fitting: pin the changes",
            "Lift the bodice lace",
            "Open the waist seam",
            "Shorten the gown at the waist seam: 25 mm",
            "Close the waist seam",
            "Replace the bodice lace",
            "Fitting: try the finished gown",
        ]
    );
}

#[test]
fn the_marking_names_each_piece_that_is_still_off_and_none_that_is_back_on() {
    let mut gown = sample_gown();
    gown.chart.retain(|size| size.name == "12");
    gown.lace.push(Lace {
        name: "belt".into(),
        covers: vec![
            Place { seam: "side".into(), level: Level::Bust },
            Place { seam: "waist".into(), level: Level::Length },
        ],
        lift_minutes: 10,
        replace_minutes: 20,
    });

    let quote = &try_on(&gown, [960, 740, 1040], Some(1450)).unwrap().ranked[0];
    assert_eq!(summary(quote), ("12", Some("Standard"), 59709, 59709));
    let mut steps = steps(quote);
    steps.retain(|step| step.contains("lace"));
    assert_eq!(
        steps,
        [
            "Lift the bodice lace",
            "Lift the skirt lace",
            "Lift the belt lace",
            "Replace the skirt lace",
            "Fitting: mark the length (lace still off: bodice, belt)",
            "Replace the belt lace",
            "Replace the bodice lace",
        ]
    );
}

#[test]
fn of_two_cuts_within_the_leeway_the_cheaper_wins_then_the_nearer_then_the_earlier() {
    for (surcharge_cents, length, cut) in
        [(0, 1490, "B"), (0, 1486, "B"), (0, 1485, "A"), (0, 1480, "A"), (100, 1490, "A")]
    {
        let cuts = vec![
            Cut { name: "A".into(), fits_mm: 1480, surcharge_cents: 0 },
            Cut { name: "B".into(), fits_mm: 1490, surcharge_cents },
        ];
        let advice = try_on(&Gown { cuts, ..sample_gown() }, SIZE_12, Some(length)).unwrap();
        assert_eq!(summary(&advice.ranked[0]), ("12", Some(cut), 3000, 3000), "for {length}");
    }
}

#[test]
fn the_report_says_what_might_cost_less_if_the_search_was_cut_short() {
    let with_no_steps = |[bust, waist, hip]: [u16; 3], length| {
        let bride = Measurements { bust, waist, hip };
        report(&advise(&bride, &sample_gown(), &WORKROOM, 0, length).unwrap())
    };

    let text = with_no_steps([940, 765, 1010], None);
    assert_eq!(text.lines().next(), Some("Order size 12: $422.92 (other seams might cost less)"));
    assert!(text.lines().any(|line| line == "Or size 14: $534.59 (other seams might cost less)"));
    assert_eq!(
        with_no_steps(SIZE_12, Some(1375)).lines().next(),
        Some("Order size 12 Petite: $417.92 (another cut or other seams might cost less)")
    );
}

#[test]
fn a_top_piece_that_lists_the_places_beneath_it_comes_off_first_and_goes_back_last() {
    let mut gown = sample_gown();
    let covers = gown.lace[0].covers.clone();
    gown.lace
        .insert(0, Lace { name: "motif".into(), covers, lift_minutes: 5, replace_minutes: 10 });

    let quote = &try_on(&gown, [950, 740, 1020], Some(1450)).unwrap().ranked[0];
    assert_eq!(summary(quote), ("12", Some("Standard"), 47501, 47501));
    let mut steps = steps(quote);
    steps.retain(|step| step.contains("lace"));
    assert_eq!(
        steps,
        [
            "Lift the motif lace",
            "Lift the bodice lace",
            "Fitting: mark the length (lace still off: motif, bodice)",
            "Replace the bodice lace",
            "Replace the motif lace",
        ]
    );
}

#[test]
fn a_hem_with_no_limit_takes_even_a_length_that_was_typed_in_centimeters() {
    let quote = &ranked(SIZE_12, 148)[0];
    assert_eq!(summary(quote), ("12", Some("Standard"), 57500, 57500));
    assert!(steps(quote).contains(&"Shorten the gown at the hem seam: 1332 mm"));
}

#[test]
fn the_longest_length_in_reach_takes_all_of_the_spare_fabric() {
    let quote = &ranked(SIZE_12, 1590)[0];
    assert_eq!(summary(quote), ("12", Some("Tall"), 88292, 103292));
    assert!(steps(quote).contains(&"Lengthen the gown at the hem seam: 20 mm"));
    assert!(steps(quote).contains(&"Lengthen the gown at the waist seam: 10 mm"));
}

#[test]
fn only_a_girth_above_the_limit_adds_a_basted_fitting_however_much_the_length_changes() {
    for (waist, is_basted, cents) in [(765, false, 93583), (766, true, 96583)] {
        let quote = &ranked([940, waist, 1020], 1330)[0];
        assert_eq!(summary(quote), ("12", Some("Standard"), cents, cents));
        assert!(steps(quote).contains(&"Shorten the gown at the hem seam: 150 mm"));
        assert_eq!(steps(quote).contains(&"Fitting: try the basted seams"), is_basted);
    }
}
