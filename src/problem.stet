// The reasons for which a text is refused.

pub type Field = year | month | day | week | weekday | day_of_year

pub type Problem =
  | malformed_date
  // A field has a value that doesn't exist, as in February 30.
  | out_of_range(Field)

Problem is Shown {
  fn text(self) -> Text {
    match self {
      :malformed_date => "expected a date such as 2024-03-05, 2024-W10-2 or 2024-065"
      :out_of_range(field) => "the {field.name.replace("_", " ")} is out of range"
    }
  }
}
