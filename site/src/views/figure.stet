// How a figure is shown, whether or not it's known.
import ../rules/units

pub view Known(text: Text?) {
  if text is some(known) { {known} } else { <span class="unknown">{units.unknown}</span> }
}

pub view Figure(text: Text?, ...span) {<span class="figure" ...><Known text={text}/></span>}
