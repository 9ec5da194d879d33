//! What the generated documentation tells a caller.

/// The crate's public types, whose doc comments are what `cargo doc` shows.
const BINDINGS: &str = include_str!("../../../dist/rust/src/bound.rs");

/// Returns the doc comment above a line of `BINDINGS`, as one line.
fn comment_above(line: usize) -> String {
    let before: Vec<_> = BINDINGS.lines().take(line).collect();
    let mut comment: Vec<_> =
        before.iter().rev().map_while(|line| line.trim().strip_prefix("/// ")).collect();
    comment.reverse();
    comment.join(" ")
}

#[test]
fn the_learning_curve_says_where_it_starts_and_what_holds_after_its_end() {
    let field = BINDINGS.lines().position(|line| line.contains("pub learning_curve:")).unwrap();
    let comment = comment_above(field);
    for words in [
        "first value is for the first shift on the floor",
        "supervised shifts count",
        "last value holds from then on",
    ] {
        assert!(comment.contains(words), "{comment:?} doesn't say {words:?}");
    }
}

#[test]
fn every_field_is_explained() {
    let is_field = |line: &str| {
        let declared = line.trim().strip_prefix("pub ").and_then(|rest| rest.split_once(": "));
        declared.is_some_and(|(name, _)| !name.contains(' '))
    };
    let fields: Vec<_> = BINDINGS.lines().enumerate().filter(|(_, line)| is_field(line)).collect();
    assert!(fields.len() >= 78, "found only {} fields", fields.len());

    let bare: Vec<_> = fields.iter().filter(|(at, _)| comment_above(*at).is_empty()).collect();
    assert!(bare.is_empty(), "{} of {} have no comment: {bare:?}", bare.len(), fields.len());
}
