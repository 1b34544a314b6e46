const sample = """
  # A comment, and lines that use names before they're declared.
  want: Kale, kale, Garlic
  field Bed #3: Garlic, Peas, KALE
  after Legumes: Kale, Garlic
  after Kale, Garlic: Legumes, Garlic

  crop Peas: Legumes, Mar-Jul
  crop Beans: legumes, May-Sep
  crop Kale: Brassicas, Jun-Dec
  Crop Garlic : Alliums , Oct-Jul
  family Legumes: wait 1
  family Brassicas: wait 3
  family Alliums: wait 0
  """

fn names(listed: [Crop]) -> Text { listed.map(crop => crop.name).join(" ") }

test "reads every kind of line, in any order and any case" {
  farm = parse(sample)
  expect names(farm.crops) == "Peas Beans Kale Garlic"
  expect farm.crops.map(crop => crop.family.wait) == [1, 1, 3, 0]
  expect farm.crops[3].season.label(farm.year_begins) == "Oct-Jul"
  expect farm.listed_followers == [[2, 3], [2, 3], [0, 1, 3], [0, 1, 3]]
  expect names(farm.wanted) == "Kale Garlic"

  field = farm.fields[0]
  expect field.name == "Bed #3" and names(field.past) == "Garlic Peas"
  expect field.present.name == "Kale"
}

test "a file from Windows reads the same" {
  expect parse("\u{feff}" + sample.replace("\n", "\r\n")) == parse(sample)
}

test "a pair has to be listed, and its seasons mustn't overlap" {
  farm = parse(sample)
  [peas, beans, kale, garlic] = farm.crops else panic("four crops")
  expect farm.may_follow(peas, kale) and farm.may_follow(beans, garlic)
  expect not farm.may_follow(peas, beans)
  expect not farm.may_follow(kale, garlic)
  expect farm.season_clashes() == [(kale, garlic)]
}

test "with no want line, every crop is wanted" {
  expect names(parse("family F: wait 0\ncrop A: F, May-Jun\ncrop B: F, May-Jun").wanted) == "A B"
}

test "a name that a crop and a family share means the crop" {
  farm = parse("family A: wait 0\ncrop A: A, May-Jun\ncrop B: A, May-Jun\nafter B: A")
  expect farm.listed_followers == [[], [0]]
}

// Returns what's wrong with a line that's added to the end of the sample.
fn complaint(line: Str) -> Text {
  _ = parse("{sample}\n{line}") catch mistake {
    expect mistake.line_number == 14
    return mistake.message
  }

  "nothing"
}

test "a mistake is reported with its line" {
  expect complaint(each("plant Kale: now", ": Kale", "Kale"))
    == "a line has to begin with year, family, crop, after, want, need, field, book or #"
  expect complaint("family Roots: wait -1") == "-1 isn't a possible number of years to wait"
  expect complaint("family LEGUMES: wait 1") == "there's already a family named \"LEGUMES\""
  expect complaint("crop kale: Legumes, May-Jun") == "there's already a crop named \"kale\""
  expect complaint("field bed #3: Kale") == "there's already a field named \"bed #3\""
  expect complaint("crop Beet: Roots, May-Jun") == "there's no family named \"Roots\""
  expect complaint("crop Beet: Legumes, summer") == "\"summer\" isn't a season like Mar-Sep"
  expect complaint("crop A, B: Legumes, May-Jun") == "a name can't have a comma or a tab in it"
  expect complaint(each("after Kale: Beet", "after Beet: Kale"))
    == "there's no crop or family named \"Beet\""
  expect complaint(each("want: Legumes", "field Top: Legumes, Kale"))
    == "there's no crop named \"Legumes\""
  expect complaint("field \u{1b}[2J: Kale") == "there's a control character in this line"
}

// Two names can't tell a season of 14 months from one of two, so README.md gives the limit.
test "a season of up to 12 months is read at its real length, and one of 13 is refused" {
  (sown, length) = (each(0..12), each(1..=13))
  first = crops.month_names[sown]
  last = crops.month_names[(sown + length - 1) % 12]
  written = if length == 1 {
    each("{first}", "{first[..3].upper_ascii()}")
  } else {
    each("{first[..3]}-{last[..3]}", "{first} - {last[..3].lower_ascii()}")
  }

  text = "year begins: {each("Jan", "Jul")}\nfamily F: wait 0\ncrop A: F, {written}"
  if length == 13 {
    expect parse(text) fails Mistake { line_number: 3, .. }
  } else {
    (begins, ends) = parse(text).crops[0].season.span()
    expect ends - begins + 1 == length
  }
}

test "a malformed line gets an example" {
  expect complaint(each("family Roots", "family: wait 1", "family Roots: 3", "family R: wait 1.5"))
    == "expected a line like \"family Brassicas: wait 3\""
  expect complaint("crop Beet: Legumes") == "expected a line like \"crop Kale: Brassicas, Jun-Dec\""
  expect complaint(each("want Kale: Peas", "want:", "want: Kale,"))
    == "expected a line like \"want: Kale, Peas\""
}

test "the year begins in January, unless a line anywhere says otherwise" {
  expect parse(sample).year_begins == 0

  line = each("year begins: Jul", "YEAR  Begins : july")
  farm = parse(each("{line}\n{sample}", "{sample}\n{line}"))
  expect farm.year_begins == 6
  expect farm.crops[3].season.label(6) == "Oct-Jul" and farm.crops[3].season.span() == (3, 12)
}

test "the year begins in one month, and only one line says which" {
  expect complaint(
    each(
      "year begins:",
      "year begins Jul",
      "year: Jul",
      "year ends: Jun",
      "year begins: Jul, Aug",
      "year begins: Jul,",
    )
  ) == "expected a line like \"year begins: Jul\""
  not_a_month = each("7", "Ju", "Jul-Jun", "Jul Aug", "Jul # winter", "Jul: Aug")
  expect complaint("year begins: {not_a_month}") == "\"{not_a_month}\" isn't a month like Jul"
  expect parse("year begins: Jan\n\nyear begins: {each("Jan", "Aug")}") fails Mistake {
    line_number: 3,
    ..,
  }
}

fn needs_of(text: Str) -> List<Text> {
  parse(text).needs.map(need => "{need.name} {need.crop_ids} {need.label()}")
}

test "needs keep their order, and are spelled as their names were declared" {
  expect needs_of("need KALE: 2\n{sample}\nNeed legumes : 0 - 3\nneed Peas: 1-1\nneed Alliums: 0")
    == ["Kale [2] 2", "Legumes [0, 1] 0-3", "Peas [0] 1-1", "Alliums [3] 0"]
  expect needs_of("family A: wait 0\ncrop a: A, May-Jun\ncrop B: A, May-Jun\nneed A: 1")
    == ["a [0] 1"]
}

test "with no need line, each wanted crop needs 1" {
  expect needs_of("want: Garlic\n{sample}") == ["Garlic [3] 1", "Kale [2] 1"]
}

test "a bad need is reported with its line" {
  expect complaint("need Beet: 1") == "there's no crop or family named \"Beet\""
  expect complaint("need Kale, Peas: 1") == "there's no crop or family named \"Kale, Peas\""
  expect complaint("need Kale: 3-2") == "the range 3-2 is backwards"
  expect complaint("need Kale: 9223372036854775807") == "nothing"
  expect complaint("need Kale: 1-9223372036854775808")
    == "9223372036854775808 isn't a possible number of fields"
  amount = each("", "-1", "+1", "1.5", "1-", "1--2", "1-+2", "1-2-3", "1, 2", "1 2", "two", "1_0")
  expect complaint(each("need Kale: {amount}", "need: 1", "need Kale"))
    == "expected a line like \"need Brassicas: 1-3\""
  expect parse("need Legumes: 1\nneed legumes: 1\n{sample}") fails Mistake {
    line_number: 2,
    message: "there's already a need for \"legumes\"",
  }
}

test "each field has its own bookings, in the file's order" {
  lines = "book Top Meadow: Peas, +1\nfield Top Meadow: Kale\nBook bed #3 : garlic , +1"
  farm = parse("BOOK BED #3: kale, +10\n{sample}\n{lines}")
  expect farm.fields.map(field => field.bookings.map(each => "{each.crop.name} {each.year}"))
    == [["Kale 9", "Garlic 0"], ["Peas 0"]]
}

test "a bad booking is reported with its line" {
  expect complaint("book Top: Kale, +1") == "there's no field named \"Top\""
  name = each("Beet", "Legumes")
  expect complaint("book Bed #3: {name}, +1") == "there's no crop named \"{name}\""
  expect parse(
    "book Bed #3: Kale, +2\nbook bed #3: {each("Kale", "Peas")}, +2\n{sample}"
  ) fails Mistake { line_number: 2, message: "there's already a booking for \"bed #3\" in +2" }
}

test "a booking has one crop and one year, from +1 to +10" {
  year = each("+0", "+11", "1", "-1", "+01", "+ 1", "++1", "+1.0", "+", "+99999999999999999999")
  expect complaint("book Bed #3: Kale, {year}") == "\"{year}\" isn't a year from +1 to +10"
  items = each("", "Kale", "Kale,", "+1", "Kale +1", "Kale, +1, +2", "Kale, Peas, +1")
  expect complaint(each("book Bed #3: {items}", "book: Kale, +1"))
    == "expected a line like \"book North: Kale, +1\""
}

test "a damaged file is read or refused" (position: u16, new_byte: u8?) {
  var bytes = copy sample.bytes
  index = Int(position) % bytes.size
  if new_byte is some(byte) { bytes[index] = byte } else { bytes.truncate(index) }
  _ = parse(bytes.utf8_lossy()) catch mistake {
    expect 1 <= mistake.line_number <= 14
    return
  }
}
