fn row(id: Str, choice: Str, follows: Text? = none) -> (Text, Proposal) {
  (id, Proposal { lead_id: "ann", choice, follows })
}

// "big" and "small" are alternatives. "build" and "patch" are alternative phases after "big", and
// "care" follows "build". Later phases are listed first, as they may be after a change of links.
fn example() -> Pipeline {
  Pipeline([
    row("care", "3", "build"),
    row("build", "2", "big"),
    row("patch", "2", "big"),
    row("big", "1"),
    row("small", "1"),
    row("other", "4"),
  ])
}

test "signing drops the alternatives and all their later phases, and nothing else" {
  expect example().dropped_by("small", :signed) == ["big", "build", "patch", "care"]
  expect example().dropped_by("big", :signed) == ["small"]
  expect example().supposing(["big"], :signed).dropped_by("patch", :signed) == ["build", "care"]
  expect example().dropped_by("other", :signed).is_empty()
}

test "losing drops the later phases, and leaves the alternatives open" {
  expect example().dropped_by("big", :lost) == ["build", "patch", "care"]
}

test "a chain goes back to the first phase" {
  expect example().chain("care") == ["care", "build", "big"] and example().chain("none").is_empty()
}

test "a circle, a missing phase and alternatives that follow different phases are unsound" {
  expect links_are_sound([row("a", "1"), row("b", "2", "a"), row("c", "2", "a")])
  expect not links_are_sound([row("a", "1", "b"), row("b", "2", "a")])
  expect not links_are_sound([row("a", "1", "gone")])
  expect not links_are_sound([row("a", "1"), row("b", "1", "a")])
}
