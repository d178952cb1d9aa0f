//! Prints which size of the sample gown to order, given a bust, waist and hip in millimeters.
//! Given the bride's length too, it also chooses the cut.
use std::io::{self, Write};
use std::{env, error::Error, ffi::OsString, process::ExitCode};
use stet_gown::{advise, Measurements, DEFAULT_SEARCH_STEPS};
use workroom::{report, sample_gown, WORKROOM};

fn run(args: &[OsString]) -> Result<(), Box<dyn Error>> {
    let (bust, waist, hip, length) = match args {
        [bust, waist, hip] => (bust, waist, hip, None),
        [bust, waist, hip, length] => (bust, waist, hip, Some(length)),
        _ => return Err("usage: workroom BUST WAIST HIP [LENGTH], in millimeters".into()),
    };
    let read = |arg: &OsString| {
        let text = arg.to_string_lossy();
        text.parse().map_err(|_| format!("'{text}' isn't a measurement in whole millimeters"))
    };

    let bride = Measurements { bust: read(bust)?, waist: read(waist)?, hip: read(hip)? };
    let length = length.map(read).transpose()?;
    let advice = advise(&bride, &sample_gown(), &WORKROOM, DEFAULT_SEARCH_STEPS, length)?;
    writeln!(io::stdout(), "{}", report(&advice))?;
    Ok(())
}

fn main() -> ExitCode {
    match run(&env::args_os().skip(1).collect::<Vec<_>>()) {
        Ok(()) => ExitCode::SUCCESS,
        Err(error) => {
            eprintln!("{error}");
            ExitCode::FAILURE
        }
    }
}
