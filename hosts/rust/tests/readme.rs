//! Checks that README.md's examples print just what it shows.
use std::process::Command;

const README: &str = include_str!("../../../README.md");
const CARGO_RUN: &str = "    cargo run --offline --quiet --manifest-path hosts/rust/Cargo.toml ";

#[test]
fn each_command_prints_the_text_below_it() {
    let examples: Vec<_> = README.split(CARGO_RUN).skip(1).collect();
    assert_eq!(examples.len(), 3);
    for example in examples {
        let args = example.lines().next().unwrap();
        let shown = example.split("```").nth(1).unwrap().strip_prefix("text\n").unwrap();
        let output = Command::new(env!("CARGO"))
            .args(["run", "--offline", "--quiet"])
            .args(args.split(' '))
            .output()
            .unwrap();
        assert!(output.status.success(), "for {args}");
        assert_eq!(String::from_utf8(output.stdout).unwrap(), shown, "for {args}");
    }
}

#[test]
fn the_rust_program_is_the_one_in_examples() {
    let program = include_str!("../examples/small_gown.rs");
    assert!(README.contains(&format!("```rust\n{program}```")));
}
