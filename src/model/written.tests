import ./small { Sketch }

test "a table that's written out reads back the same" (sketches: List<Sketch>) {
  original = small.table_of(sketches)
  expect read_table(write_table(original), original.questions, "content") == original
}

const sample: Str = """
  \{"title":"T","questions":["age","risk"],"rows":[\{"when":\{"age":["a"]},"message":"call"}],
  "examples":[\{"name":"E","answers":\{"age":"b","risk":"c"}}]}
  """

fn refused_field(text: Str) -> Text? {
  content = json.try_decode<WrittenTable>(text) else panic("the test's JSON is well formed")
  _ = read_table(content, small.table_of([]).questions, "t") catch e { return error.field_of(e) }
  none
}

test "a refusal names the field that's wrong" {
  expect refused_field(sample) is none
  for (good, bad, field) in [
    (`["age","risk"]`, `["age","age"]`, "t.questions[1]"),
    (`["age","risk"]`, `["sex","risk"]`, "t.questions[0]"),
    (`"age":["a"]`, `"smoker":["a"]`, "t.rows[0].when.smoker"),
    (`"age":["a"]`, `"age":["z"]`, "t.rows[0].when.age"),
    (`"age":["a"]`, `"age":[]`, "t.rows[0].when.age"),
    (`"age":"b",`, "", "t.examples[0].answers.age"),
    (`"age":"b"`, `"age":"z"`, "t.examples[0].answers.age"),
    (`"age":"b"`, `"age":"b","smoker":"a"`, "t.examples[0].answers.smoker"),
  ] {
    expect refused_field(sample.replace(good, bad)) == some(field)
  }
}
