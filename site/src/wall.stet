// Draws the cubbies as they stand on the wall.
import ../../share/labels
import ../../src/cubbies { WallCubby }

// Cubbies whose labels differ only in their number share a row. `tile` draws one, and `children` go
// below them all.
pub view Wall(cubbies: [WallCubby], tile: view(WallCubby), children: view(), ...div) {
  <div class="wall" ...>
    for i, row in rows_of(cubbies) key i {
      <div class="wall-row">
        for cubby in row { tile(cubby) }
      </div>
    }
    children()
  </div>
}

fn rows_of(cubbies: [WallCubby]) -> List<List<WallCubby>> {
  var rows = Map<Text, List<WallCubby>>()
  for cubby in cubbies {
    (prefix, digits) = labels.split(cubby.label)
    rows.get_or_insert(if digits.is_empty() { "" } else { prefix }, []).push(cubby)
  }

  rows.values()
}

// A cubby's label and its count, then `children`, and then a little box for each parcel.
pub view CubbyFace(cubby: WallCubby, children: view()) {
  <span class="cubby-top">
    <b class="cubby-label">{cubby.label}</b>
    <span class="cubby-count">"{cubby.count} of {cubby.capacity}"</span>
  </span>
  <span class="cubby-text">children()</span>
  <span class="slots" aria-hidden="true">
    for slot in 0..cubby.capacity { <i class.taken={slot < cubby.count}></i> }
  </span>
}

pub view Occupants(cubby: WallCubby) {
  for occupant in cubby.occupants key occupant.resident.id {
    <span class="occupant">
      {occupant.resident.name}
      if occupant.count > 1 { " ×{occupant.count}" }
    </span>
  }
}
