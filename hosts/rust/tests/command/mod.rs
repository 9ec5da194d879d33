//! Runs the built planner.
use std::ffi::OsStr;
use std::process::{Command, Output};

pub fn planner(args: &[impl AsRef<OsStr>]) -> Output {
    Command::new(env!("CARGO_BIN_EXE_planner")).args(args).output().unwrap()
}

pub fn printed(args: &[&str]) -> String {
    String::from_utf8(planner(args).stdout).unwrap()
}
