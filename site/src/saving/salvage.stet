// Reads a damaged portfolio one entry at a time, so that a bad entry costs only itself.
import json
import ../designs/catalog { Pattern }
import ./portfolio { Portfolio }

// All that could be read, and what the player has to be told of the rest.
pub data Salvage { portfolio: Portfolio, warning: Text }

// The parts of the saved text, and what each has for a pattern.
table Part | contents: Str {
  lead     | "lead"
  best     | "best score"
}

// The JSON of each lead or score, as it's written, under its part and its pattern's id.
type Entries = Map<(Part, Text), Text>

// The entries that can be read, and the names of those that can't.
data Reading { entries: Entries = Map(), losses: List<Text> = [] }

// `held` is what the page read before the damage, if it was open then. It fills in the gaps.
pub fn Salvage.of(text: Str, held: Portfolio) -> Salvage {
  reading = Reading.of(text)
    else return Salvage { portfolio: copy held, warning: "Your saved work couldn't be read." }

  var entries = (Reading.of(json.encode(held)) else panic("a portfolio is an object")).entries
  for key, written in reading.entries { entries[key] = written }
  Salvage {
    portfolio: portfolio_of(entries) else panic("each entry was read by itself"),
    warning: warning_of(reading.losses),
  }
}

// This is none if the text isn't a JSON object.
fn Reading.of(text: Str) -> Reading? {
  options = json.Options { allow_duplicates: true, keep_deeper_raw: true }
  document = json.parse_with(text, options) catch _ { return none }
  var reading = Reading {}
  for section in try document.root().as_object() {
    (some(part), some(entries)) = (Part.from_name(section.name), section.value.as_object()) else {
      reading.losses.push("a part that names no pattern")
      continue
    }

    for entry in entries { reading.add(part, entry.name, entry.value.json()) }
  }

  reading
}

fn Reading.add(edit self, part: Part, id: Text, written: Text) {
  key = (part, id)
  name = "{part.contents} of {name_in(id)}"
  if portfolio_of(Map.of_pairs([(key, written)])) is none { return @losses.push("the {name}") }
  if @entries.has(key) { return @losses.push("a second {name}") }
  @entries[key] = written
}

// The entries are glued back into JSON, so that Portfolio.read is the only judge of what's damaged.
// Nor could they be put into a Portfolio one by one, since that only takes a score from a lit
// window.
fn portfolio_of(entries: Entries) -> Portfolio? {
  parts = Part.all.map(part => {
    own = entries.filter((key, _) => key.0 == part)
    member(part.name, object(own.map((key, written) => member(key.1, written))))
  })

  Portfolio.read(object(parts))
}

fn member(name: Str, written: Str) -> Text { "{json.quote(name)}:{written}" }
fn object(members: [Text]) -> Text { "\{{members.join(",")}}" }

pub fn name_in(id: Str) -> Text { Pattern.from_id(id)?.name() else "an unknown pattern" }

pub fn warning_of(losses: [Text]) -> Text {
  "Some saved work couldn't be read: {losses.join(", ")}. The rest is as you left it."
}
