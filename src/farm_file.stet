// Reads a farm file. README.md describes its lines.
import unicode
import ./bookings { Booking }
import ./crops { BadSeason, Crop, Family }
import ./farms { Farm, Field }
import ./horizons { most_years_ahead }
import ./needs { FieldCount, Need }

pub data Mistake { line_number: Int, message: Text }

table Keyword | example: Str {
  year        | "year begins: Jul"
  family      | "family Brassicas: wait 3"
  crop        | "crop Kale: Brassicas, Jun-Dec"
  after       | "after Peas, Beans: Kale, Roots"
  want        | "want: Kale, Peas"
  need        | "need Brassicas: 1-3"
  field       | "field North: Peas, Kale"
  book        | "book North: Kale, +1"
}

// Every line has the form `KEYWORD SUBJECT: ITEM, ITEM`.
type Line { number: Int, keyword: Keyword, subject: Str, items: List<Str> }

fn Line.mistake(self, message: Str) -> Mistake { Mistake { line_number: @number, message } }

fn Line.malformed(self) -> Mistake { @mistake("expected a line like \"{@keyword.example}\"") }

fn split_names(text: Str) -> List<Str> { text.split(',').map(name => unicode.trim(name)) }

fn parse_line(number: Int, text: Str) -> Line {
  if text.char_list().any(c => c != '\t' and c.is_unsafe_to_print()) {
    fail Mistake { line_number: number, message: "there's a control character in this line" }
  }

  (head, tail) = text.cut(':')
  first_word = head.words().first() else ""
  keyword = Keyword.from_name(first_word.lower_ascii()) else fail Mistake {
    line_number: number,
    message: "a line has to begin with year, family, crop, after, want, need, field, book or #",
  }

  subject = unicode.trim(head.trim_prefix(first_word))
  line = Line { number, keyword, subject, items: split_names(tail else "") }
  needs_subject = keyword is not :want
  if subject.is_empty() == needs_subject or line.items.has("") { fail line.malformed() }
  line
}

// Maps the names of one kind of thing to their ids, whatever their case.
type Names { ids: Map<Text, Size> = Map() }

fn Names.find(self, name: Str) -> Size? { @ids.get(unicode.name_key(name)) }

fn Names.declare(edit self, line: Line) -> Size {
  if line.subject.has(',') or line.subject.has('\t') {
    fail line.mistake("a name can't have a comma or a tab in it")
  }

  if @find(line.subject) is not none {
    fail line.mistake("there's already a {line.keyword.name} named \"{line.subject}\"")
  }

  id = @ids.size
  @ids[unicode.name_key(line.subject)] = id
  id
}

type Reader {
  farm: Farm = Farm {
    families: [],
    crops: [],
    listed_followers: [],
    wanted: [],
    needs: [],
    fields: [],
  },
  has_read_year: Bool = false,
  family_names: Names = Names {},
  crop_names: Names = Names {},
  field_names: Names = Names {},
}

fn Reader.read_year(edit self, line: Line) {
  [name] = line.items else fail line.malformed()
  if not line.subject.equals_no_case_ascii("begins") { fail line.malformed() }
  if @has_read_year {
    fail line.mistake("there's already a line that says when the year begins")
  }

  @farm.year_begins =
    crops.parse_month(name) else fail line.mistake("\"{name}\" isn't a month like Jul")
  @has_read_year = true
}

fn Reader.read_family(edit self, line: Line) {
  [item] = line.items else fail line.malformed()
  [word, digits] = item.words().list() else fail line.malformed()
  if not word.equals_no_case_ascii("wait") { fail line.malformed() }
  years = digits.to_int() else fail line.malformed()
  wait = Size.of(years) else fail line.mistake("{years} isn't a possible number of years to wait")
  id = @family_names.declare(line)
  @farm.families.push(Family { id, name: line.subject, wait })
}

fn season_complaint(months: Str, reason: BadSeason) -> Text {
  match reason {
    :not_months => "\"{months}\" isn't a season like Mar-Sep"
    :one_month_twice => "\"{months}\" names one month twice, but a season is at most 12 months, and a single month is written alone, like Apr"
  }
}

fn Reader.read_crop(edit self, line: Line) {
  [family_name, months] = line.items else fail line.malformed()
  family = @family_names.find(family_name)
    else fail line.mistake("there's no family named \"{family_name}\"")
  season = crops.parse_season(months, @farm.year_begins) catch reason {
    fail line.mistake(season_complaint(months, reason))
  }

  id = @crop_names.declare(line)
  @farm.crops.push(Crop { id, name: line.subject, family: @farm.families[family], season })
  @farm.listed_followers.push([])
}

// Looks up a name that no crop has.
fn Reader.family_id(self, line: Line, name: Str) -> Size {
  @family_names.find(name) else fail line.mistake("there's no crop or family named \"{name}\"")
}

// A family's name stands for all of its crops, unless a crop has that name too.
fn Reader.crop_ids(self, line: Line, names: [Str]) -> List<Size> {
  var ids = List<Size>()
  for name in names {
    if @crop_names.find(name) is some(id) {
      ids.push(id)
    } else {
      family = @family_id(line, name)
      ids.append(@farm.crops.filter(crop => crop.family.id == family).map(crop => crop.id))
    }
  }

  ids
}

fn Reader.read_after(edit self, line: Line) {
  followers = @crop_ids(line, line.items)
  for earlier in @crop_ids(line, split_names(line.subject)) {
    for later in followers { @farm.listed_followers[earlier].push_unique(later) }
  }
}

fn Reader.named_crop(self, line: Line, name: Str) -> Crop {
  id = @crop_names.find(name) else fail line.mistake("there's no crop named \"{name}\"")
  @farm.crops[id]
}

fn Reader.named_crops(self, line: Line) -> List<Crop> {
  var named = List<Crop>()
  for name in line.items { named.push(@named_crop(line, name)) }
  named
}

fn Reader.read_want(edit self, line: Line) {
  for crop in @named_crops(line) { @farm.wanted.push_unique(crop) }
}

fn Line.field_count(self, text: Str) -> FieldCount {
  digits = unicode.trim(text)
  if digits.is_empty() or not digits.bytes.all(byte => byte.is_digit()) { fail @malformed() }
  digits.to_int() else fail @mistake("{digits} isn't a possible number of fields")
}

// Returns a crop's or a family's name, as it was declared.
fn Reader.declared_name(self, line: Line, name: Str) -> Text {
  if @crop_names.find(name) is some(id) { return @farm.crops[id].name }
  @farm.families[@family_id(line, name)].name
}

fn Reader.read_need(edit self, line: Line) {
  [amount] = line.items else fail line.malformed()
  (first, second) = amount.cut('-')
  fewest = line.field_count(first)
  most: FieldCount? = if second is some(digits) { line.field_count(digits) } else { none }
  if most is some(limit) and limit < fewest { fail line.mistake("the range {amount} is backwards") }

  name = @declared_name(line, line.subject)
  if @farm.needs.any(need => need.name == name) {
    fail line.mistake("there's already a need for \"{line.subject}\"")
  }

  @farm.needs.push(Need { name, crop_ids: @crop_ids(line, [line.subject]), fewest, most })
}

fn Reader.read_field(edit self, line: Line) {
  var past = @named_crops(line)
  present = past.pop() else panic("a line has at least one item")
  _ = @field_names.declare(line)
  @farm.fields.push(Field { name: line.subject, past, present })
}

fn Reader.read_book(edit self, line: Line) {
  [name, label] = line.items else fail line.malformed()
  id = @field_names.find(line.subject)
    else fail line.mistake("there's no field named \"{line.subject}\"")
  crop = @named_crop(line, name)
  year = horizons.parse_year(label)
    else fail line.mistake("\"{label}\" isn't a year from +1 to +{most_years_ahead}")
  edit field = @farm.fields[id]
  if field.bookings.any(booking => booking.year == year) {
    fail line.mistake("there's already a booking for \"{line.subject}\" in {label}")
  }

  field.bookings.push(Booking { crop, year })
}

pub fn parse(text: Str) -> Farm {
  var lines = List<Line>()
  for index, untrimmed in text.trim_prefix("\u{feff}").lines() {
    line = unicode.trim(untrimmed)
    if not line.is_empty() and not line.starts_with("#") { lines.push(parse_line(index + 1, line)) }
  }

  // Keywords are declared so that each refers only to earlier ones, and lines can be in any order.
  lines.sort_by_int(line => Int(line.keyword))
  var reader = Reader {}
  for line in lines {
    match line.keyword {
      :year => reader.read_year(line)
      :family => reader.read_family(line)
      :crop => reader.read_crop(line)
      :after => reader.read_after(line)
      :want => reader.read_want(line)
      :need => reader.read_need(line)
      :field => reader.read_field(line)
      :book => reader.read_book(line)
    }
  }

  if reader.farm.wanted.is_empty() { reader.farm.wanted = reader.farm.crops }
  if reader.farm.needs.is_empty() {
    reader.farm.needs =
      reader.farm.wanted.map(crop => Need { name: crop.name, crop_ids: [crop.id], fewest: 1 })
  }

  reader.farm
}
