import ./pond_names { PondName }

type SheetField = ducks | rubbed_out | was_solved | trial

// What may have become of a sheet, in a journal that's still JSON.
type Fate =
  | whole
  | replaced(json.Sample)
  | field_replaced(SheetField, json.Sample)
  | field_repeated(SheetField)
  | nested_deeply
  | written_twice

fn member(name: Str, value: Str) -> Text { "{json.quote(name)}:{value}" }
fn object(members: [Text]) -> Text { `{` + members.join(",") + `}` }

fn sheet_text(sheet: Sheet, fate: Fate) -> Text {
  whole = json.encode(sheet)
  match fate {
    :whole | :written_twice => whole
    :replaced(value) => value.tree().json()
    :field_replaced(field, value) => object([member(field.name, value.tree().json())])
    :field_repeated(field) => object([member(field.name, "[]"), whole[1..whole.size - 1]])
    :nested_deeply => "[".repeat(200) + whole + "]".repeat(200)
  }
}

test "damage to sheets, or to the recent ponds, costs no other sheet" (
  sheets: List<(Sheet, Fate)>,
  damaged_recent: json.Sample?,
) {
  var members = List<Text>()
  for at, (sheet, fate) in sheets {
    written = member("lake-{at + 1}", sheet_text(sheet, fate))
    members.push(written)
    if fate is :written_twice { members.push(written) }
  }

  recent = damaged_recent?.tree().json() else `["lake-7"]`
  text = object([member("sheets", object(members)), member("recent", recent)])
  journal = Journal.read(text) else panic("the whole journal was lost")
  for at, (sheet, fate) in sheets {
    if fate is :whole | :written_twice { expect journal.sheets.get("lake-{at + 1}") == sheet }
  }

  expect journal.has_lost_sheet == (journal.sheets.size < members.size)
  if damaged_recent is none {
    expect journal.latest() == PondName { level: :lake, number: 7 }
  }
}

test "a journal is only given up when its sheets can't be told apart" {
  expect Journal.read(each("", "7", "[]", `{"sheets": [`, `{"sheets":[]}`)) is none
  expect Journal.read(each(`{"recent":7}`, `{"sheets":null,"recent":[7]}`)) == Journal()
}
