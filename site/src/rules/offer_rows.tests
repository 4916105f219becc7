const priced: Layout = [Column.name, none, Column.fact(:price)]

fn kind_of(line: Str, above: Above) -> Kind? {
  Row.of(line.split(',').list().map(cell => Text(cell)))?.kind(above, :dollar)
}

// These are in the order of the lines of `Row.kind`. `priced` is headed "Lot,Notes,Price".
test kind_of {
  "Wren,x,POA", :headings(priced)         => :lot
  "Variety,,", :headings(priced)          => :lot
  "Wren,Oil,20", :headings(priced)        => :lot
  "Wren,Citrus,11-13", :headings(priced)  => :lot
  "Product,Stock,2026", :headings(priced) => :headings
  "Wren,Citrus,POA", :headings(priced)    => :headings_or_lot
  "Product,Price,26", :nothing            => :headings
  "Product,2026,Stock", :nothing          => :headings
  "Wren,12,2", :unknown_headings(3)       => :under_unknown_headings
  "Sorte,Preis,Menge", :nothing           => :lot_or_unknown_headings
  "Wren,12,2,9", :unknown_headings(3)     => :lot
  ",,", :nothing                          => none
}
