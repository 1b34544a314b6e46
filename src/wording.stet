// The words and the layout that the plan, the schedule and the picture share.
import unicode
import ./farms { Field }

pub fn years_text(count: Int) -> Text { count.with_noun("year", "years") }

// Names a field and what it has grown, such as "North, which has Peas after Kale, Carrots".
pub fn field_with_history(field: Field) -> Text {
  past = field.past.map(crop => crop.name).join(", ")
  after_past = if past.is_empty() { "" } else { " after {past}" }
  "{field.name}, which has {field.present.name}{after_past}"
}

// Returns a title with its rows lined up below it, or nothing if there are no rows.
pub fn section(title: Str, rows: [List<Text>]) -> Text {
  if rows.is_empty() { return "" }
  lines = unicode.format_table(rows, []).lines().map(line => "  {line}\n")
  "{title}\n{lines.join("")}"
}
