// A store or a change that was entered twice would be counted twice, so their ids can't repeat.
import unicode

// Returns the first id that repeats an earlier one, ignoring white space at either end. Sorting
// keeps the input's order out of the answer.
pub fn repeated_id(ids: [Text]) -> Text? {
  claim (result is none) == ids.all_distinct(id => unicode.trim(id))

  in_order = ids.sorted()
  var seen = Set<Text>()
  for at, id in in_order {
    invariant in_order[..at].all_distinct(each => unicode.trim(each))
    invariant every key: Text {
      seen.has(key) == any each in in_order[..at] { unicode.trim(each) == key }
    }

    if not seen.add(unicode.trim(id)) { return id }
  }

  none
}
