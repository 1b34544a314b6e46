// The examples in README.md, which have to run as they're shown.
import server/scenarios { run_command, write_file }
import ../main { with_farm }
import ../samples { market_garden_file }

const readme: [u8] = embed "../../README.md"

// Returns the indented lines that come straight after the first line of this text.
fn block_below(text: Str) -> Text {
  var block = ""
  for line in text.lines()[1..] {
    if not line.is_empty() and not line.starts_with("    ") { break }
    if not line.is_empty() { block.add("{line[4..]}\n") }
  }

  block
}

test "each command in README.md prints what's shown below it" with scenarios {
  page = readme.utf8_lossy()
  garden = page.cut_text("save it as garden.farm").1 else panic("the sample farm has gone")
  examples = page.split_text("    $ tmp/main ").list()[1..]
  expect examples.size == 3

  with_farm("", () => {
    write_file("garden.farm", block_below(garden))
    write_file("examples/market-garden.farm", market_garden_file)
    for example in examples {
      result = run_command(example.lines()[0])
      expect result.stdout == block_below(example) and result.stderr == ""
      expect result.exit_code == Int(result.stdout.contains("Misses"))
    }
  })
}
