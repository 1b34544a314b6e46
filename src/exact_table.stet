// Finds the very best table, by working out the cheapest way on from every combination of the
// fields' nodes. So its time doesn't depend on the needs, but it only suits a few fields or rows.
//
// A table is filled a year at a time, and each year a field at a time. A combination is numbered
// with a digit for each field. The field that moves next has the first digit, and once it has moved
// it has the last, so they're back in order after each year.
import ./farms { Farm }
import ./outlooks { Choices, Start }
import ./row_graphs { RowGraph }
import ./tallies { Tally, miss_price }

// Each combination takes memory as well as time.
const effort_of_a_combination = 25

// Returns the ids of each field's crops, or none if that would take more effort than this.
pub fn find(farm: Farm, choices: Choices, starts: [Start], effort: Int) -> List<List<Size>>? {
  var graphs = List<RowGraph>(), effort_left = effort / 5
  for start in starts {
    graphs.push(try RowGraph.of(choices, start, edit effort_left))
    if try most_combinations(graphs, choices.years) > effort / effort_of_a_combination {
      return none
    }
  }

  cheapest_rows(farm, choices, graphs)
}

// Returns a number that the combinations of all the moves together can't pass, if it fits in an
// Int.
fn most_combinations(graphs: [RowGraph], years: Size) -> Int? {
  var total = 0
  for year in 0..years {
    var count: Int = graphs.size
    for graph in graphs {
      count = try count.checked_mul(max(graph.layers[year].size, graph.layers[year + 1].size))
    }

    total = try total.checked_add(count)
  }

  total
}

// One field's step into a year. `costs` has the cheapest way on from each combination after it.
type Move { choices: read Choices, graph: read RowGraph, year: Size, costs: List<Int> }

// How many combinations the other fields have.
fn Move.others(self) -> Int { @costs.size / @graph.layers[@year + 1].size }

// Returns the cheapest way on from a combination before this move: its cost, the id of the field's
// next crop, and the combination that it leads to.
fn Move.best_from(self, combination: Int) -> (Int, Size, Int) {
  others = @others()
  node = @graph.layers[@year][combination / others]
  layer = @graph.layers[@year + 1]
  first = combination % others * layer.size
  var best = (Int.max_value(), node.crop_id, first)
  for next in node.next {
    crop_id = layer[next].crop_id
    cost = @costs[first + next] + Int(@choices.is_detour(node.crop_id, crop_id))
    if cost < best.0 { best = (cost, crop_id, first + next) }
  }

  best
}

// Adds what the misses of one year cost to each combination of that year's nodes.
fn add_misses(edit costs: List<Int>, farm: Farm, graphs: [RowGraph], year: Size, price: Int) {
  var tally = Tally(farm), crop_ids = List<Size>()
  for combination in 0..costs.size {
    var digits = combination
    for graph in reverse graphs {
      layer = graph.layers[year + 1]
      crop_ids.push(layer[digits % layer.size].crop_id)
      digits /= layer.size
    }

    for id in crop_ids { tally.add(id) }
    costs[combination] += price * tally.misses
    while crop_ids.pop() is some(id) { tally.remove(id) }
  }
}

fn cheapest_rows(farm: Farm, choices: Choices, graphs: [RowGraph]) -> List<List<Size>> {
  var last_combinations = 1
  for graph in graphs { last_combinations *= graph.layers[choices.years].size }

  var costs = List.filled(last_combinations, 0), moves = List<Move>()
  for year in reverse 0..choices.years {
    add_misses(edit costs, farm, graphs, year, miss_price(graphs.size, choices.years))
    for graph in reverse graphs {
      move = Move { choices, graph, year, costs }
      costs = List.filled_by(move.others() * graph.layers[year].size, at => move.best_from(at).0)
      moves.push(move)
    }
  }

  var rows = List.filled(graphs.size, List<Size>()), combination = 0
  for _ in 0..choices.years {
    for edit row in rows {
      (_, crop_id, next) = (moves.pop() else panic("each cell has a move")).best_from(combination)
      row.push(crop_id)
      combination = next
    }
  }

  rows
}
