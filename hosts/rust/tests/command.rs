//! Runs the caller as a user would.
use std::ffi::OsStr;
use std::net::Shutdown;
use std::os::fd::OwnedFd;
use std::os::unix::{ffi::OsStrExt, net::UnixStream};
use std::process::{Command, Output};

fn workroom() -> Command {
    Command::new(env!("CARGO_BIN_EXE_workroom"))
}

fn run(args: &[&str]) -> Output {
    workroom().args(args).output().unwrap()
}

#[test]
fn it_prints_the_ticket_for_the_best_size() {
    let output = run(&["940", "765", "1010"]);
    assert!(output.status.success());
    assert_eq!(String::from_utf8(output.stdout).unwrap(), include_str!("ticket.txt"));
}

#[test]
fn it_says_when_no_size_will_do() {
    let output = run(&["1200", "600", "1000"]);
    assert!(output.stdout.starts_with(b"No size can be altered to fit.\nNot size 8:\n"));
}

#[test]
fn it_fails_on_a_measurement_that_is_not_whole_millimeters() {
    let output = run(&["94.5", "765", "1010"]);
    assert_eq!(output.status.code(), Some(1));
    assert_eq!(output.stderr, b"'94.5' isn't a measurement in whole millimeters\n");
}

#[test]
fn it_fails_on_a_measurement_that_is_not_text() {
    let output = workroom().arg(OsStr::from_bytes(b"\xff")).args(["765", "1010"]).output().unwrap();
    assert_eq!(output.status.code(), Some(1));
    assert_eq!(output.stderr, "'\u{fffd}' isn't a measurement in whole millimeters\n".as_bytes());
}

#[test]
fn it_fails_when_the_ticket_cannot_be_written() {
    let (closed, _reader) = UnixStream::pair().unwrap();
    closed.shutdown(Shutdown::Write).unwrap();
    let output =
        workroom().args(["940", "765", "1010"]).stdout(OwnedFd::from(closed)).output().unwrap();
    assert_eq!(output.status.code(), Some(1));
    assert_eq!(output.stderr, b"Broken pipe (os error 32)\n");
}

#[test]
fn given_a_length_it_prints_the_cuts_the_totals_and_the_best_surcharges() {
    let output = run(&["940", "740", "1020", "1375"]);
    assert!(output.status.success());
    assert_eq!(String::from_utf8(output.stdout).unwrap(), include_str!("ticket_with_length.txt"));
}

#[test]
fn it_prints_the_marking_between_the_lace_for_the_girths_and_for_the_length() {
    let output = run(&["940", "740", "1040", "1330"]);
    let ticket = String::from_utf8(output.stdout).unwrap();
    assert_eq!(
        ticket.lines().skip(6).take(3).collect::<Vec<_>>(),
        [
            "    $58.33   50 min  Replace the skirt lace",
            "    $30.00   45 min  Fitting: mark the length",
            "   $105.00   90 min  Lift the border lace",
        ]
    );
}

#[test]
fn it_fails_on_a_length_of_zero() {
    let output = run(&["940", "740", "1020", "0"]);
    assert_eq!(output.status.code(), Some(1));
    assert!(String::from_utf8(output.stderr).unwrap().contains("length: 0 isn't a Length"));
}

#[test]
fn it_takes_three_or_four_measurements() {
    for args in [&["940", "740"][..], &["940", "740", "1020", "1450", "1"]] {
        let output = run(args);
        assert_eq!(output.status.code(), Some(1));
        assert_eq!(output.stderr, b"usage: workroom BUST WAIST HIP [LENGTH], in millimeters\n");
    }
}
