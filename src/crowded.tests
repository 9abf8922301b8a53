// A table that leaves the main screen little room.
import ./keyboard { down, home }

// The traits K, C, P and UV separate S0 from S1, so skipping them makes the summary longer. Those
// two species have the first Habitat, and each other habitat has a crusty one. Form comes last.
// `more` is added to every name, and the explanations are long.
pub fn table_text(more: Str, habitats: [Text], form_of_s1: Str = "leafy") -> Text {
  var text = "Species"
  for name in ["K", "C", "P", "UV", "Habitat", "Form"] { text.add(",{name}{more}") }
  text.add("\nExplanation{",{"Look closely. ".repeat(30)}".repeat(6)}")
  text.add("\nS0{more},a,a,a,a,{habitats[0]},leafy")
  text.add("\nS1{more},b,b,b,b,{habitats[0]},{form_of_s1}")
  for row, habitat in habitats[1..] { text.add("\nN{row}{more},a,a,a,a,{habitat},crusty") }
  text
}

// Returns the keys that skip this many traits, from the first on.
pub fn skips(count: Size) -> Text {
  List.filled_by(count, column => "{home}{down.repeat(column)}s").join("")
}
