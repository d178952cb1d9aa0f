//! Prints which size of the sample gown to order, given a bust, waist and hip in millimeters.
use std::{env, error::Error, process::ExitCode};
use stet_gown::{advise, Measurements, DEFAULT_SEARCH_STEPS};
use workroom::{report, sample_gown, WORKROOM};

fn run(args: &[String]) -> Result<String, Box<dyn Error>> {
    let [bust, waist, hip] = args else {
        return Err("usage: workroom BUST WAIST HIP, in millimeters".into());
    };
    let read = |text: &str| {
        text.parse().map_err(|_| format!("'{text}' isn't a measurement in whole millimeters"))
    };

    let bride = Measurements { bust: read(bust)?, waist: read(waist)?, hip: read(hip)? };
    Ok(report(&advise(&bride, &sample_gown(), &WORKROOM, DEFAULT_SEARCH_STEPS)?))
}

fn main() -> ExitCode {
    match run(&env::args().skip(1).collect::<Vec<_>>()) {
        Ok(text) => {
            println!("{text}");
            ExitCode::SUCCESS
        }
        Err(error) => {
            eprintln!("{error}");
            ExitCode::FAILURE
        }
    }
}
