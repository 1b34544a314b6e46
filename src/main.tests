// Runs the real main on a simulated machine. The tests that do so are in command_tests/, with a
// file for each subject, and these are the helpers and farms that they share.
import server/scenarios { CommandResult, run_command }

// Runs a scene on a machine that has this text in the file `farm`.
pub fn with_farm(farm: Str, scene: fn()) {
  scenarios.run(main, autostart: false, files: [("farm", "{farm}")], scene)
}

// Runs one command there, for a test that doesn't look at the machine's files.
pub fn result_of(command: Str, farm: Str) -> CommandResult {
  var result = CommandResult {}
  with_farm(farm, () => { result = run_command(command) })
  result
}

pub const small_farm = """
  family Legumes: wait 1
  family Brassicas: wait 2
  family Roots: wait 2
  crop Peas: Legumes, Mar-Jul
  crop Kale: Brassicas, Jun-Dec
  crop Cabbage: Brassicas, Apr-Oct
  crop Carrots: Roots, Apr-Oct
  after Peas: Brassicas
  after Brassicas: Carrots
  after Carrots: Peas

  """

// What `list` prints for the small farm, up to five years.
pub const short_rotations = "Peas > Kale > Carrots\nPeas > Cabbage > Carrots\n"

pub const southern_farm = """
  year begins: Jul
  family Nightshades: wait 2
  family Cucurbits: wait 2
  family Legumes: wait 1
  crop Tomatoes: Nightshades, Oct-Mar
  crop Pumpkin: Cucurbits, Nov-Apr
  crop Beans: Legumes, Nov-Mar
  after Tomatoes: Pumpkin
  after Pumpkin: Beans
  after Beans: Tomatoes

  """

pub const meadow_farm = """
  family Legumes: wait 1
  family Brassicas: wait 2
  family Roots: wait 1
  family Grasses: wait 0
  family Cucurbits: wait 2
  crop Peas: Legumes, Mar-Jul
  crop Cabbage: Brassicas, Apr-Oct
  crop Carrots: Roots, Apr-Oct
  crop Pasture: Grasses, Jan-Dec
  crop Oats: Grasses, Mar-Aug
  crop Squash: Cucurbits, May-Oct
  after Peas: Cabbage, Squash
  after Cabbage: Carrots
  after Carrots: Peas
  after Pasture: Oats
  after Oats: Peas
  want: Peas, Cabbage, Carrots

  """

pub const potato_farm = """
  family Legumes: wait 1
  family Brassicas: wait 2
  family Nightshades: wait 2
  family Roots: wait 1
  crop Peas: Legumes, Mar-Jul
  crop Kale: Brassicas, Jun-Dec
  crop Cabbage: Brassicas, Apr-Oct
  crop Potatoes: Nightshades, Apr-Sep
  crop Carrots: Roots, Apr-Oct
  after Peas: Brassicas, Potatoes
  after Brassicas: Potatoes
  after Potatoes: Carrots
  after Carrots: Peas
  want: Peas, Cabbage, Potatoes, Carrots

  """

// Leeks are cleared so late that garlic would be too soon for North next year. It isn't for South.
pub const allium_farm = """
  family Alliums: wait 1
  family Legumes: wait 1
  family Roots: wait 1
  family Brassicas: wait 1
  crop Peas: Legumes, Apr-Jul
  crop Garlic: Alliums, Oct-Jul
  crop Cabbage: Brassicas, Apr-Oct
  crop Carrots: Roots, Apr-Sep
  crop Leeks: Alliums, Jun-Mar
  crop Onions: Alliums, Mar-Aug
  after Peas: Garlic, Cabbage
  after Garlic, Cabbage: Carrots
  after Carrots: Peas
  want: Garlic, Cabbage
  field North: Leeks, Peas
  field South: Onions, Peas
  """
