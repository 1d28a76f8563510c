import ./samples { one_hour }

test "an id is lengthened for as long as it's taken" {
  expect free_id("a", id => id == "b") == "a"
  expect free_id("a", id => id == "a" or id == "a-kept") == "a-kept-kept"
}

// People have drafts with ids like this one, so don't write it again.
test "every version with the same words gets the same id" {
  version = Invoice { ..one_hour, id: each("a", "a-kept", "a-kept-0123456789abcdef-kept") }
  expect id_from_words(version) == "a-kept-be7799ea48e6959f"
  expect id_from_words(Invoice { ..version, notes: "Thanks" }) != id_from_words(version)
  expect are_of_one_draft(version.id, "a-kept-kept") and not are_of_one_draft(version.id, "ab")
}

expect is_random("a") and not is_random(each("example", "a-kept", "a-kept-0123456789abcdef"))
