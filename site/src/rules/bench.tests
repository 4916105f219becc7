import ./fixtures { bold, mild, pale }

fn halves(first: Int, second: Int) -> List<Ingredient> {
  [Ingredient { lot_id: first, share: 50 }, Ingredient { lot_id: second, share: 50 }]
}

const stocked = Bench(pale, [bold, mild], [Blend { id: 3, ingredients: halves(1, 2) }], next_id: 4)

test "a saved bench is refused if its ids clash, or a blend names a lot twice" {
  saved = json.encode(stocked)
  expect json.try_decode<Bench>(saved) == stocked
  (sound, damaged) = each(
    (`"id":2`, `"id":1`),
    (`"id":2`, `"id":0`),
    (`"id":3`, `"id":2`),
    (`"next_id":4`, `"next_id":3`),
    (`"lot_id":2`, `"lot_id":1`),
  )
  expect json.try_decode<Bench>(saved.replace(sound, damaged)) is none
}

test "a mix that names a lot twice isn't appraised" {
  expect stocked.try_mix(halves(1, 1)) is none and stocked.try_mix(halves(2, 1)) is not none
}

test "a lot that comes with a blend's id, or the house hop's, is given its own" {
  var bench = stocked
  bench.save_lot(Lot { id: each(house_id, 3, 99), name: "Stray" })
  expect bench.lots == [bold, mild, Lot { id: 4, name: "Stray" }] and bench.blends == stocked.blends
}

type Id = Int where 1 <= it <= 6
type Edit = save_lot(Id) | save_blend(id: Id, first: Id, second: Id) | remove(Id) | remove_all
type Edits = List<Edit> where it.size <= 20

test "the columns follow any run of edits, and an id is never given out again" (edits: Edits) {
  // The model has the ids of each candidate's lots, under the candidate's own id.
  var bench = stocked, model = Map<Int, List<Int>>(), last_id = 3
  model[1] = [1]
  model[2] = [2]
  model[3] = [1, 2]
  for step in edits {
    match step {
      :save_lot(id) => {
        bench.save_lot(Lot { ..bold, id })
        if model.get(id)?.size != 1 {
          last_id += 1
          model[last_id] = [last_id]
        }
      }
      :save_blend(id, first, second) => {
        if first == second or model.get(first)?.size != 1 or model.get(second)?.size != 1 {
          continue
        }

        bench.save_blend(Blend { id, ingredients: halves(first, second) })
        is_new = model.get(id)?.size != 2
        if is_new { last_id += 1 }
        model[if is_new { last_id } else { id }] = [first, second]
      }
      :remove(id) => {
        bench.remove(id)
        model.retain((own, lots) => own != id and not lots.has(id))
      }
      :remove_all => {
        bench.remove_all()
        model.clear()
      }
    }

    found = bench.field().map(entry => entry.candidate)
    expect found.size == model.size and bench.lots.size + bench.blends.size == model.size
    expect Map.of(found, it => (it.id, it.parts.map(part => part.lot.id))) == model
  }
}

const full_plan = Choices { replacement_ids: [1, 3, 2], pace: :even, span: 4, bittering_id: 1 }

fn planned() -> Bench {
  var bench = stocked
  bench.use_plan(full_plan)
  bench
}

test "a plan is saved with the bench, and is refused if it names what isn't there" {
  saved = json.encode(planned())
  expect json.try_decode<Bench>(saved)?.plan == full_plan
  (sound, damaged) =
    each(("[1,3,2]", "[1,9]"), ("[1,3,2]", "[]"), (`"bittering_id":1`, `"bittering_id":3`))
  expect json.try_decode<Bench>(saved.replace(sound, damaged)) is none
}

test "what's removed leaves the plan, and the rest move up" {
  var bench = planned()
  bench.remove(3)
  expect bench.plan == Choices { ..full_plan, replacement_ids: [1, 2] }
  bench.remove(1)
  expect bench.plan == Choices { ..full_plan, replacement_ids: [2], bittering_id: none }
  bench.remove(2)
  expect bench.plan is none
}

test "a lot takes its blends out of the plan, and removing all leaves no plan" {
  var bench = planned()
  bench.remove(2)
  expect bench.plan == Choices { ..full_plan, replacement_ids: [1] }
  bench.remove_all()
  bench.choose(:pace(:taper))
  expect bench.plan is none
}

fn old_hop_beside(names: [Str]) -> Text {
  var bench = stocked
  bench.recipe.hop.name = "Old Crop"
  for name in names { bench.save_lot(Lot { id: unsaved_id, name }) }
  bench.marked_recipe().hop.name
}

test "the old hop is marked just while a lot's name reads like its own" {
  expect old_hop_beside([each("Old Crop", "OLD crop", "Old  Crop", "Old\u{a0}Crop")])
    == "Old Crop (old stock)"
  expect old_hop_beside([each("Old Crop 2026", "OldCrop", "Old Crop (old stock)")]) == "Old Crop"
  expect old_hop_beside(["Old Crop", "Old Crop (Old Stock)"]) == "Old Crop (old stock 2)"
}
