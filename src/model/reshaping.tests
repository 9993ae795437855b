const age = Question { name: "age", wording: "How old?", categories: ["child", "adult", "senior"] }

fn after_merge(categories: Categories, into: Name) -> Categories {
  Merge { question: age, categories, into }.new_categories()
}

fn after_split(category: Name, into: Categories) -> Categories {
  Split { question: age, category, into }.new_categories()
}

expect after_merge(["senior", "child"], "frail") == ["frail", "adult"]
expect after_merge(["adult", "senior"], "senior") == ["child", "senior"]
expect after_merge(["child", "adult", "senior"], "anyone") == ["anyone"]
expect after_split("child", ["infant", "child"]) == ["infant", "child", "adult", "senior"]

test "a merge needs two known categories, and a name that no other has" {
  expect after_merge(["adult"], "grown") fails error.Error { status: 400, .. }
  expect after_merge(["adult", "elder"], "grown") fails error.Error { status: 400, .. }
  expect after_merge(["adult", "senior"], "child") fails error.Error { status: 400, .. }
}

test "a split needs a known category, and two parts whose names no other has" {
  expect after_split("child", ["infant"]) fails error.Error { status: 400, .. }
  expect after_split("baby", ["infant", "teen"]) fails error.Error { status: 400, .. }
  expect after_split("child", ["infant", "adult"]) fails error.Error { status: 400, .. }
}

test "a split may leave 64 categories, but no more" {
  expect after_split("child", List.filled_by(62, i => "c{i}")).size == 64
  expect after_split("child", List.filled_by(63, i => "c{i}")) fails error.Error { status: 422, .. }
}
