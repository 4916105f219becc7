import ./fixtures { bold }

// Whether a name means the lot "Old Crop", and whether it looks like that one's.
fn compared(name: Str) -> (Bool, Bool) {
  (lot_meant_by(name, [Lot { ..bold, name: "Old Crop" }]) is not none, look_alike(name, "Old Crop"))
}

test compared {
  " OLD crop "    => (true, true)
  "Old  Crop"     => (false, true)
  "Old\u{a0}Crop" => (false, true)
  "OldCrop"       => (false, false)
}
