// All the rows from a field's start, as the paths through a graph. Two beginnings lead to the same
// node if they end with the same crop and can go on in the same ways, so there are far fewer nodes
// than rows.
import ./outlooks { Choices, Outlook, Start }

// `next` has positions in the next layer.
pub data Node { crop_id: Size, next: List<Size> }

// The first layer has just this year's crop, and then there's one for each year of the row.
pub data RowGraph { layers: List<List<Node>> }

type Builder { choices: read Choices, layers: List<Map<Node, Size>>, effort_left: Int }

// The field has to have a good row. Returns none if `effort_left` runs out.
pub fn RowGraph.of(choices: Choices, start: Start, edit effort_left: Int) -> RowGraph? {
  var builder = Builder {
    choices,
    layers: List.filled(choices.years + 1, Map<Node, Size>()),
    effort_left,
  }

  _ = builder.add(start.crop_id, start.outlooks)
  effort_left = builder.effort_left
  if effort_left < 0 { return none }
  RowGraph { layers: builder.layers.map(layer => layer.keys()) }
}

// Returns the node's position in its layer, or none at a dead end. The row may go on by any of
// these outlooks, which are for the same years.
fn Builder.add(edit self, crop_id: Size, ways_on: [Outlook]) -> Size? {
  @effort_left -= ways_on.sum(outlook => outlooks.effort_of_a_step(outlook))
  if @effort_left < 0 { return none }

  years_left = ways_on[0].size
  var next = List<Size>()
  if years_left > 0 {
    for choice in Set.of(ways_on.flat_map(outlook => copy outlook[0])) {
      rest = ways_on.filter_map(outlook => {
        if outlook[0].has(choice) { some(@choices.with_first(choice, outlook)) } else { none }
      })

      if @add(@choices.crop(choice).id, rest) is some(position) { next.push_unique(position) }
    }

    if next.is_empty() { return none }
  }

  edit layer = @layers[@choices.years - years_left]
  new_position = layer.size
  layer.get_or_insert(Node { crop_id, next: next.sorted() }, new_position)
}
