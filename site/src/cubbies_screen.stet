// The wall of cubbies, and whose parcels are in each.
import icons { Icon }
import ../../src/cubbies
import ./cubby_forms { AddCubbies, EditCubby }
import ./layout { Shell }
import ./parts { Empty }
import ./wall { CubbyFace, Occupants, Wall }

view CubbiesScreen() at "/cubbies" in Shell {
  live all = await Server.cubbies.wall()
  var is_adding = false
  var editing_id: Text? = none

  <title>"Cubbies"</title>
  <header>
    <hgroup>
      <h1>"Cubbies"</h1>
      if not @all.is_empty() {
        <p>
          "{@all.sum(it => it.count)} of {@all.sum(it => it.capacity)} places taken. Choose a cubby to change it."
        </p>
      }
    </hgroup>
    <button class="primary" on.click={@is_adding = true}>
      <Icon name={icons.plus}/>"Add cubbies"
    </button>
  </header>
  if @all.is_empty() {
    <Empty icon={icons.layout_grid} title="No cubbies yet">
      "Add them a row at a time, with how many parcels each one holds."
    </Empty>
  } else {
    <Wall cubbies={@all}>
      view tile(cubby) {
        <button class="plain cubby" on.click={@editing_id = cubby.id}>
          <CubbyFace cubby={cubby}><Occupants cubby={cubby}/></CubbyFace>
        </button>
      }
    </Wall>
  }
  if @is_adding { <AddCubbies on.close={@is_adding = false}/> }
  if @all.first_where(cubby => cubby.id == @editing_id) is some(cubby) {
    <EditCubby cubby={cubby} on.close={@editing_id = none}/>
  }
}
