// The warning to a clerk who has chosen a resident whose surname is like another's.
import ../../share/name_tags { NameTag }

// Shows nothing if there's nobody to mistake the chosen resident for.
pub view LookAlikeWarning(look_alikes: [NameTag]) {
  if not look_alikes.is_empty() {
    <p class="alert warning">
      "Check the label. It's easy to mix up with {look_alikes.map(it => "{it.name} in {it.unit}").join(" or ")}."
    </p>
  }
}
