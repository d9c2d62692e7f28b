// The small pictures and names that stand for a species, a perch, a day or a sailor.
import icons { Icon }
import ../rules/crew { Sailor }
import ../rules/table { Group, Perch }
import ./bird { BirdIcon }

table perch_icon(perch: Perch) -> icons.Drawing {
  :rigging => icons.sailboat
  :cargo   => icons.container
  :crane   => icons.fishing_hook
}

table sailor_icon(sailor: Sailor) -> icons.Drawing {
  :cook     => icons.chef_hat
  :lookout  => icons.binoculars
  :bosun    => icons.anchor
  :captain  => icons.ship_wheel
  :radio    => icons.camera
  :cadet    => icons.graduation_cap
  :mate     => icons.compass
  :engineer => icons.wrench
}

pub view SailorIcon(sailor: Sailor) { <Icon name={sailor_icon(sailor)}/> }

// Names the one axis that a group narrows down, or shows `whole` if it's the whole table.
pub view AxisLabel(group: Group, whole: Str, is_short: Bool = true) {
  if group.species is some(species) {
    <BirdIcon species={species}/>
    <span>{species.label}</span>
  } else if group.perch is some(perch) {
    <Icon name={perch_icon(perch)}/>
    <span>{perch.label}</span>
  } else if group.day is some(day) {
    <span>
      if is_short { {day.short} } else { {day.label} }
    </span>
  } else {
    <span>{whole}</span>
  }
}
