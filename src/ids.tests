import json
import server/scenarios
import ./helpers { equipment, readings_of, shop, six_day_case, ten_day_case }
import ./main { expect_refusal, with_tool }
import ./restatement { Refusal, restate }

table Space      | chars: Str {
  nothing        | ""
  plain          | " "
  tab            | "\t"
  line_end       | "\r\n"
  no_break       | "\u{a0}"
  other_no_break | "\u{202f} \u{2007}"
  ideographic    | "\u{3000}"
}

// Capitals, accents and space inside an id all make it another one.
table Stem | chars: Str {
  blank    | ""
  joined   | "ab"
  capital  | "Ab"
  accented | "àb"
  spaced   | "a b"
}

data Padded { before: Space, stem: Stem, after: Space }

type PaddedIds = List<Padded> where it.size <= 4

test "ids are refused just when they match without their padding, and are otherwise kept" (
  padded: PaddedIds,
) {
  given = padded.map(id => "{id.before.chars}{id.stem.chars}{id.after.chars}")
  of_stores = ten_day_case(given.map(id => shop(id, [])))
  of_changes = ten_day_case([shop("a", [], given.map(id => equipment(id, 100)))])
  if Set.of(padded.map(id => id.stem)).size < padded.size {
    expect restate(of_stores) fails Refusal { problem: :duplicate_store, .. }
    expect restate(of_changes) fails Refusal { problem: :duplicate_change(_), .. }
  } else {
    expect restate(of_stores).stores.map(one => one.id) == given.sorted()
    expect restate(of_changes).stores[0].exact.decisions.map(one => one.change) == given.sorted()
  }
}

test "ids that differ only in the space around them are refused as repeats" with scenarios {
  given = readings_of([2500, 2000])
  stores = [shop("A ", given), shop("7", given), shop(" A", given)]
  freezers = [equipment("freezer", 100, to: 6), equipment("freezer\u{a0}", 100, to: 6)]
  with_tool(() => {
    expect_refusal(json.encode(six_day_case(stores)), `store "A ": it's listed twice`)
    expect_refusal(
      json.encode(six_day_case([shop("A", given, freezers)])),
      "store \"A\": two changes have the id \"freezer\u{a0}\"",
    )
  })
}
