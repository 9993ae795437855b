// A question, which any number of tables may ask.
import json { Json }
import sql { Row }
import ./choices { Category, Choices }
import ./words { Label, Name }

pub const max_categories = 64

pub type Categories = List<Name>
  where 1 <= it.size <= max_categories and are_distinct(it), "must be 1 to 64 different names"

pub data Question is Json, Row { name: Name, wording: Label, categories: Categories }

pub fn Question.position(self, category: Str) -> Category? {
  @categories.find_where(name => name == category)
}

pub fn Question.all_choices(self) -> Choices {
  claim every category: Category { result.has(category) == (category < @categories.size) }
  claim result.has(0)

  Choices.those(@categories.size, _ => true)
}

pub fn Question.names_in(self, cell: Choices) -> List<Name> {
  claim every at in 0..@categories.size { result.has(@categories[at]) == cell.has(at) }
  claim result.size < @categories.size or every at in 0..@categories.size { cell.has(at) }

  var names = List<Name>()
  for at, name in @categories {
    invariant every i in 0..@categories.size {
      names.has(@categories[i]) == (i < at and cell.has(i))
    }

    if cell.has(at) { names.push(name) }
  }

  names
}

pub fn are_distinct(names: [Name]) -> Bool {
  every i in 0..names.size {
    every j in 0..i { names[i] != names[j] }
  }
}
