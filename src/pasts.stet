// Whether the grower has listed enough of each field's past. No other module waits for a crop that
// isn't listed.
import ./crops { Crop, is_too_soon }
import ./farms { Farm, Field }

// How many crops a field has to list, counting this year's.
fn crops_needed(farm: Farm) -> Int { (farm.crops.map(crop => crop.family.wait).max() else 0) + 1 }

fn short_field_names(farm: Farm) -> List<Text> {
  claim every name: Text {
    result.has(name) == any field in farm.fields {
      field.name == name and any crop in farm.crops { field.past.size < crop.family.wait }
    }
  }

  needed = crops_needed(farm)
  farm.fields.filter(field => field.past.size + 1 < needed).map(field => field.name)
}

// Returns one line that names each field whose past is too short, or none if there's no such field.
pub fn warning(farm: Farm) -> Text? {
  claim (result is none) == short_field_names(farm).is_empty()

  names = short_field_names(farm)
  if names.is_empty() { return none }
  "a field needs {crops_needed(farm)} crops listed, counting this year's, but these have fewer: {names.join(", ")}"
}

// If a field isn't named, then nothing that it grew before its listed past can make any crop too
// soon, from next year on.
pub proof fn unlisted_crops_have_waited(
  farm: Farm,
  field: Field,
  unlisted: Crop,
  years_ago: Size,
  later: Crop,
  years_ahead: Size,
) {
  require farm.fields.has(field), farm.crops.has(unlisted)
  require years_ago > field.past.size, years_ahead > 0

  claim short_field_names(farm).has(field.name)
    or not is_too_soon(unlisted, later, years_ago + years_ahead)
}
