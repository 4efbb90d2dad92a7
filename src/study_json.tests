import ./marks { Count }

// Returns the reason why a file with these forms and speakers is refused.
fn refusal(forms: Str, speakers: Str) -> Text {
  _ = decode("\{\"forms\": [{forms}], \"speakers\": [{speakers}]}") catch e { return "{e}" }
  "accepted"
}

test "a file gives the order, the counts and the cutoffs" {
  study = decode(`
    {"cutoffs": {"min_chances": 3}, "forms": ["b", "a"], "speakers": [
      {"code": "S2", "counts": {"a": {"uses": 1, "chances": 3}}}, {"code": "S1", "counts": {}}]}
    `)
  expect study.forms == ["b", "a"] and study.speakers == ["S2", "S1"]
  expect study.count("S2", "a") == Count { uses: 1, chances: 3 } and study.count("S2", "b") is none
  expect study.mark("S2", "a") == :variable
}

test "a file that contradicts itself is refused, with the reason" {
  expect refusal(`"a", "a"`, "") == "the name a is taken"
  expect refusal(`" "`, "").contains("can't be blank")
  expect refusal("", `{"code": "S1", "counts": {}}, {"code": "S1", "counts": {}}`)
    == "the name S1 is taken"
  expect refusal(`"a"`, `{"code": "S1", "counts": {"b": {"uses": 1, "chances": 3}}}`)
    == `"b" has counts, but isn't in forms`
  expect refusal(`"a"`, `{"code": "S1", "counts": {"a": {"uses": 4, "chances": 3}}}`)
    .contains("uses must be from 0 to the number of chances")
}

test "a file is refused if saving it again would drop something" {
  expect refusal("", `{"code": "S1", "counts": {}, "age": 40}`).contains("isn't known")
  twice = `"a": {"uses": 1, "chances": 3}, "a": {"uses": 2, "chances": 3}`
  expect refusal(`"a"`, "\{\"code\": \"S1\", \"counts\": \{{twice}}}") != "accepted"
}

test "a study reads back as it was written" (cutoffs: Cutoffs, cells: List<(Name, Name, Count?)>) {
  var study = Study.new()
  study.cutoffs = cutoffs
  for (speaker, form, count) in cells {
    if not study.speakers.has(speaker) { study.add_speaker(speaker) }
    if not study.forms.has(form) { study.add_form(form) }
    study.set_count(speaker, form, count)
  }

  expect decode(encode(study)) == study
}
