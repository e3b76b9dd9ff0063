import ./model

const sample = `{"range":{"narrowest":30,"widest":78,"height":14},"pages":[`
  + `{"name":"Home","role":"screen","controls":[{"kind":"button","label":"OK","goes_to":"Home",`
  + `"across":{"position":1,"length":6,"end":{"line":"end","gap":2}},`
  + `"down":{"position":0,"length":1}}]}]}`

test "a file reads back as it was written" {
  expect encode(decode(sample)) == json.pretty(sample) + "\n"
}

fn refusal(from: Str, to: Str) -> Text {
  _ = decode(sample.replace(from, to)) catch e { return e.reason }
  "accepted"
}

expect refusal(`"line"`, `"control":1,"line"`) == "“Home” has a pin to a control that isn't there."
expect refusal(`"line"`, `"control":0,"line"`) == "“Home” has a loop of pins: #1 → #1."
expect refusal(`"goes_to":"Home"`, `"goes_to":"X"`) == "“Home” leads to “X”, which isn't a screen."
expect refusal(`"screen"`, `"piece"`) == "A design needs at least one screen."
expect refusal(`"button"`, `"field"`) == "Only a button can lead to a screen."

expect refusal(`"button","label":"OK","goes_to":"Home"`, `"piece","label":"Home"`)
  == "“Home” needs the shared piece “Home”."

expect refusal(`"gap":2`, `"gap":10000`).contains("gap")
expect refusal(`"OK"`, `"\u001b[2J"`).contains("one line of text")
expect refusal(`"widest":78`, `"widest":29`).contains("narrowest")
expect refusal(`"role"`, `"color":1,"role"`).contains("isn't known to this version")

test "whatever has the right shape is read exactly, or refused" (saved: SavedDesign) {
  text = json.encode(saved)
  design = decode(text) catch Invalid(_) { return }
  expect encode(design) == json.pretty(text) + "\n"
}

test "any design, with pieces inside pieces, reads back the same" (seed: u64) {
  design = model.design_from(seed)
  expect decode(encode(design)) == design
}

const example: [u8] = embed "../examples/mail.json"

test "the example design reads back as it was written" {
  expect encode(decode(example)).bytes == example
}
