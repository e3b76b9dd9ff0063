import ./model
import ./samples { example }

const sample = `{"range":{"narrowest":30,"widest":78,"height":14},"pages":[`
  + `{"name":"Home","role":"screen","controls":[{"kind":"button","label":"OK","goes_to":"Home",`
  + `"across":{"position":1,"length":6,"end":{"line":"end","gap":2}},`
  + `"down":{"position":0,"length":1}}]}]}`

test "a file reads back as it was written" {
  expect encode(decode(sample)) == json.pretty(sample) + "\n"
}

fn refusal(from: Str, to: Str) -> Text {
  _ = decode(sample.replace(from, to)) catch e { return e.reason }
  "accepted"
}

expect refusal(`"line"`, `"control":1,"line"`) == "“Home” has a pin to a control that isn't there."
expect refusal(`"line"`, `"control":0,"line"`) == "“Home” has a loop of pins: #1 → #1."
expect refusal(`"goes_to":"Home"`, `"goes_to":"X"`) == "“Home” leads to “X”, which isn't a screen."
expect refusal(`"screen"`, `"piece"`) == "A design needs at least one screen."
expect refusal(`"button"`, `"field"`) == "Only a button can lead to a screen."

expect refusal(`"button","label":"OK","goes_to":"Home"`, `"piece","label":"Home"`)
  == "“Home” needs the shared piece “Home”."

expect refusal(`"gap":2`, `"gap":10000`).contains("gap")
expect refusal(`"OK"`, `"\u001b[2J"`).contains("one line of text")
expect refusal(`"widest":78`, `"widest":29`).contains("narrowest")
expect refusal(`"role"`, `"color":1,"role"`).contains("isn't known to this version")

const place = `{"across":{"position":3,"length":6},"down":{"position":2,"length":1}}`

// Returns why the sample is refused with these wider layouts, each given by its split and places.
fn refusal_with(wider: [(Int, Text)]) -> Text {
  layouts = wider.map(((above, places)) => `{"above":` + "{above}" + `,"places":[` + places + "]}")
  refusal("}]}]}", `}],"wider_layouts":[` + layouts.join(",") + "]}]}")
}

test "a flaw in any layout is refused" {
  expect refusal_with([(1, place), (9998, place)]) == "accepted"
  expect refusal_with([(each(0, 9999), place)]).contains("above")
  expect refusal_with([(40, place), (each(39, 40), place)]).contains("from narrow to wide")
  expect refusal_with([(40, each(Text(), "{place},{place}"))])
    .contains("one place for each control")

  looped = place.replace(`"length":1`, `"length":1,"end":{"control":0,"line":"end","gap":0}`)
  expect refusal_with([(40, place), (60, looped)]) == "“Home” has a loop of pins: #1 → #1."
  expect refusal_with([(40, looped.replace(`"control":0`, `"control":1`))]).contains("isn't there")
}

test "whatever has the right shape is read exactly, or refused" (saved: SavedDesign) {
  text = json.encode(saved)
  design = decode(text) catch Invalid(_) { return }
  expect encode(design) == json.pretty(text) + "\n"
}

test "any design, with pieces inside pieces, reads back the same" (seed: u64) {
  design = model.design_from(seed)
  expect decode(encode(design)) == design
}

test "the example design reads back as it was written" {
  expect encode(decode(example)).bytes == example
}
