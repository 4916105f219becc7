// The two ways in which names are compared. They differ only over the spaces inside a name:
// "Parson’s  Gold", with two, is another lot than "Parson’s Gold", but looks just like it.
import unicode
import ./hops { Lot }

// The lot that a typed or pasted name means. Capitals don't count, and nor do spaces at either end,
// so "Foxfire " is "foxfire".
pub fn lot_meant_by(name: Str, lots: [Lot]) -> Lot? {
  wanted = unicode.name_key(name)
  lots.first_where(lot => unicode.name_key(lot.name) == wanted)
}

// Whether a reader could take one name for the other. Capitals don't count here either, and a page
// shows any run of spaces as one.
pub fn look_alike(first: Str, second: Str) -> Bool { look_of(first) == look_of(second) }

fn look_of(name: Str) -> Text {
  unicode.name_key(name).replace("\u{a0}", " ").words().list().join(" ")
}
