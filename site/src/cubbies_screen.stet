// The wall of cubbies.
import icons { Icon }
import ../../src/cubbies
import ./cubby_forms { AddCubbies }
import ./layout { Shell }
import ./parts { Empty }

view CubbiesScreen() at "/cubbies" in Shell {
  live wall = await Server.cubbies.wall()
  var is_adding = false

  <title>"Cubbies"</title>
  <header>
    <h1>"Cubbies"</h1>
    <button class="primary" on.click={@is_adding = true}>
      <Icon name={icons.plus}/>"Add cubbies"
    </button>
  </header>
  if @wall.is_empty() {
    <Empty icon={icons.layout_grid} title="No cubbies yet">
      "Add them a row at a time, with how many parcels each one holds."
    </Empty>
  }
  <ul class="list">
    for cubby in @wall {
      <li><b class="cubby-label">{cubby.label}</b>"Holds {cubby.capacity}"</li>
    }
  </ul>
  if @is_adding { <AddCubbies on.close={@is_adding = false}/> }
}
