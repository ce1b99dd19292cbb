// The reasons for which a text is refused.

pub type Field = year | month | day | week | weekday | day_of_year

pub type Problem =
  // A field has a value that doesn't exist, as in February 30.
  | out_of_range(Field)

Problem is Shown {
  fn text(self) -> Text {
    match self {
      :out_of_range(field) => "the {field.name.replace("_", " ")} is out of range"
    }
  }
}
