// Reads a damaged portfolio one entry at a time, so that a bad entry costs only itself.
import json
import ../designs/catalog { Pattern }
import ./portfolio { Portfolio }

// All that could be read, and what the player has to be told of the rest.
pub data Salvage { portfolio: Portfolio, warning: Text }

// The parts of the saved text, and what each has for a pattern.
table Part | contents: Str {
  lead     | "lead"
  best     | "best score"
}

// The entries that can be read, each as it's written and under its part and its pattern's id.
data Reading { entries: Map<(Part, Text), Text> = Map(), losses: List<Text> = [] }

// `held` is what the page read before the damage, if it was open then. It fills in the gaps.
pub fn Salvage.of(text: Str, held: Portfolio) -> Salvage {
  reading = Reading.of(text)
    else return Salvage { portfolio: copy held, warning: "Your saved work couldn't be read." }

  var entries = (Reading.of(json.encode(held)) else panic("a portfolio is an object")).entries
  for key, written in reading.entries { entries[key] = written }
  parts = Part.all.map(part => part.holding(entries.filter((key, _) => key.0 == part).values()))
  Salvage {
    portfolio: Portfolio.read("\{{parts.join(",")}}") else panic("each entry was read by itself"),
    warning: warning_of(reading.losses),
  }
}

// This is none if the text isn't a JSON object.
fn Reading.of(text: Str) -> Reading? {
  options = json.Options { allow_duplicates: true, keep_deeper_raw: true }
  document = json.parse_with(text, options) catch _ { return none }
  var reading = Reading {}
  for section in try document.root().as_object() {
    (some(part), some(entries)) = (Part.from_name(section.name), section.value.as_object()) else {
      reading.losses.push("a part that names no pattern")
      continue
    }

    for entry in entries { reading.add(part, entry.name, entry.value.json()) }
  }

  reading
}

fn Reading.add(edit self, part: Part, id: Str, value: Str) {
  (written, name) = ("{json.quote(id)}:{value}", "{part.contents} of {name_in(id)}")
  if Portfolio.read("\{{part.holding([written])}}") is none { return @losses.push("the {name}") }
  if @entries.has((part, id)) { return @losses.push("a second {name}") }
  @entries[(part, id)] = written
}

fn Part.holding(self, entries: [Text]) -> Text { "\"{@name}\":\{{entries.join(",")}}" }

pub fn name_in(id: Str) -> Text { Pattern.from_id(id)?.name() else "an unknown pattern" }

pub fn warning_of(losses: [Text]) -> Text {
  "Some saved work couldn't be read: {losses.join(", ")}. The rest is as you left it."
}
