// All of one field's good rows, as the paths through a graph. Two beginnings lead to the same node
// if they end with the same crop and can go on in the same ways, so there are far fewer nodes than
// rows.
import ./outlooks { Choices, Outlook, Start }

// `next` has positions in the next layer.
pub data Node { crop_id: Size, next: List<Size> }

// The first layer has just this year's crop, and then there's one for each year of the row.
pub data RowGraph { layers: List<List<Node>> }

type Builder { choices: read Choices, layers: List<Map<Node, Size>>, effort_left: Int }

// The field has to have a good row. Returns none if `effort_left` runs out.
pub fn RowGraph.of(choices: Choices, start: Start, edit effort_left: Int) -> RowGraph? {
  var builder = Builder {
    choices,
    layers: List.filled(choices.years + 1, Map<Node, Size>()),
    effort_left,
  }

  _ = builder.add(start.crop_id, start.outlook)
  effort_left = builder.effort_left
  if effort_left < 0 { return none }
  RowGraph { layers: builder.layers.map(layer => layer.keys()) }
}

// Returns the node's position in its layer, or none at a dead end.
fn Builder.add(edit self, crop_id: Size, outlook: Outlook) -> Size? {
  @effort_left -= outlooks.effort_of_a_step(outlook)
  if @effort_left < 0 { return none }

  var next = List<Size>()
  if not outlook.is_empty() {
    for choice in outlook[0] {
      rest = @choices.with_first(choice, outlook)
      if @add(@choices.crop(choice).id, rest) is some(position) { next.push_unique(position) }
    }

    if next.is_empty() { return none }
  }

  edit layer = @layers[@choices.years - outlook.size]
  new_position = layer.size
  layer.get_or_insert(Node { crop_id, next: next.sorted() }, new_position)
}
