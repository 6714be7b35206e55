// Gives out names that Python accepts, and none of them twice.
pub type Namer { taken: Set<Text> }

pub fn Namer.new() -> Namer { Namer { taken: Set.of(["True", "False", "None"]) } }

pub fn Namer.name(edit self, wanted: Str) -> Text {
  var base = ""
  for c in wanted.chars {
    base.push_char(if c is 'a'..='z' | 'A'..='Z' | '0'..='9' { c } else { '_' })
  }

  var name = copy base, number = 1
  while not @taken.add(name) {
    number += 1
    name = "{base}_{number}"
  }

  name
}
