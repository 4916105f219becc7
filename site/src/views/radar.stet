// A beer's aroma as a six-sided shape, over the outline of the house beer's.
import ../rules/aroma { Profile }
import ../rules/hops { Note }

// A level of 5 is this far from the center.
const radius = 40.0

// A louder note is drawn at this level, so that it stays inside the picture.
const loudest = 6.0

fn point(note: Note, level: F64) -> (F64, F64) {
  angle = (F64(Int(note)) * 60.0).to_radians()
  reach = min(level, loudest) / 5.0 * radius
  (50.0 + reach * angle.sin(), 50.0 - reach * angle.cos())
}

fn outline(level_of: fn(Note) -> F64) -> Text {
  corners = Note.all.map(note => point(note, level_of(note)))
  corners.map(((x, y)) => "{x.to_fixed(1)},{y.to_fixed(1)}").join(" ")
}

fn describe(profile: Profile?) -> Text {
  known = profile else return "Aroma unknown"
  Note.all.map(note => "{note.label} {known.level(note)}").join(", ")
}

pub view Radar(profile: Profile?, house: Profile, has_labels: Bool = false) {
  <svg
    class="radar"
    viewBox={if has_labels { "-28 -4 156 108" } else { "0 -4 100 108" }}
    role="img"
    aria-label={describe(profile)}
  >
    <polygon class="web" points={outline(_ => 5.0)}/>
    for note in Note.all {
      (x, y) = point(note, 5.0)
      <line class="web" x1="50" y1="50" x2={x} y2={y}/>
      if has_labels { <Label note={note}/> }
    }
    if profile is some(known) {
      <polygon class="shape" points={outline(note => F64(known.level(note)))}/>
    } else {
      <text class="question" x="50" y="50">"?"</text>
    }
    <polygon class="target" points={outline(note => F64(house.level(note)))}/>
  </svg>
}

view Label(note: Note) {
  (x, y) = point(note, 5.8)
  side: Literal = match note {
    :citrus | :floral => "middle"
    :tropical | :stone_fruit => "start"
    :herbal | :pine => "end"
  }

  for line, word in note.label.split(' ').list() key line {
    <text x={x} y={y + F64(line) * 10.0} text-anchor={side}>{word}</text>
  }
}
