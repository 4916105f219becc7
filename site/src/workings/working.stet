// The arithmetic behind a figure, written out so that it can be checked with a calculator. Each
// step takes its result from the function that the page itself uses.
import ../rules/dosing { Part }
import ../rules/units

pub data Step { label: Text, sum: Text, result: Text? }

pub data Working { title: Text, answer: Text?, method: Text, steps: List<Step> = [] }

// Writes one term of a sum.
pub fn term(text: Text?) -> Text { text else units.unknown }

// The working for any figure whose doses can't be found.
pub fn without_doses(title: Str, parts: [Part]) -> Working {
  method = "This comes from the doses, and those need a lab figure that’s missing."
  Working { title, answer: none, method, steps: missing_lab_figures(parts) }
}

pub fn missing_lab_figures(parts: [Part]) -> List<Step> {
  var labels = List<Text>()
  for part in parts {
    if part.lot.alpha is none { labels.push("Alpha acid in {part.lot.name}") }
    if part.lot.oil is none { labels.push("Oil in {part.lot.name}") }
  }

  labels.map(label => Step { label, sum: "not given", result: none })
}
