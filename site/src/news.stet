// What the town says of each trouble, before and after it comes.
import ./town { Season, Town }
import ./troubles { Trouble }

pub fn omen(town: Town, trouble: Trouble) -> Text {
  if town.defense_against(trouble) is some(defense) {
    return "The town is ready, thanks to the {defense.title}."
  }

  docket = town.docket(trouble)
  remedies = docket.filter(measure => measure == trouble.comfort or measure == trouble.step)
  var escapes = remedies.map(remedy => "the {remedy.title}")
  if docket.any(measure => measure.is_final()) { escapes.push("a final step") }
  "Without {escapes.join(" or ")}, a household will leave."
}

pub fn report(season: Season) -> Text {
  defense = season.saved_by else return damage(season.trouble)
  if defense == season.trouble.comfort {
    comfort_story(season.trouble)
  } else {
    step_story(season.trouble)
  }
}

table damage(trouble: Trouble) -> Str {
  :rains  => "It turns out that water falls from the sky. The street floods to the knee, and the Pumices leave in their own bathtub."
  :frost  => "Cold pours in, and icicles the size of aunts hang from the rim. The Tuffs leave to look for somewhere nearer the magma."
  :tremor => "The mountain shrugs, and more of the roof comes down in the night. Nobody is hurt, but the Scorias don’t wait for a third time."
  :cough  => "Dust blows in and settles in every chest in town. The Gabbros leave for their health, hacking."
  :gloom  => "Cloud covers the hole for forty days. People who never needed a sun now miss it terribly, and the Cinders go off to look for it."
  :mice   => "Field mice drop in, and find the winter stores. The Basalts leave, having been outvoted in their own pantry."
}

table comfort_story(trouble: Trouble) -> Str {
  :rains  => "It pours for a month, and the Cistern takes every drop. The children are told that this was the plan."
  :frost  => "The cold is bitter, so the whole town winters in the Bathhouse. Everyone comes out wrinkled and well informed."
  :tremor => "The Alarm Bell rings, and everyone is under a table in good time. Two of them get engaged."
  :cough  => "Everyone catches it, and the Infirmary steams it out of them, six at a time."
  :gloom  => "Cloud covers the hole for forty days. In the Tavern, nobody notices."
  :mice   => "Field mice drop in by the hundred. The Owl Loft’s tenants grow too fat for their door."
}

table step_story(trouble: Trouble) -> Str {
  :rains  => "It pours for a month, and the Soil Beds drink the lot. Something green comes up, and is stared at."
  :frost  => "Every quilt in town is hung from the Scaffold, and the draft gives up."
  :tremor => "The mountain shrugs, and the Rock Nets catch a boulder the size of a cow. It’s given a name."
  :cough  => "The sick are carried over the Bridge to clean air, and walk back complaining."
  :gloom  => "Cloud covers the hole for forty days, but the Sun Mirrors scrape together enough light to go round."
  :mice   => "Field mice drop in, but the winter stores are safe in a dry cave that the Survey found."
}
