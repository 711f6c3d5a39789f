// Reading what's left of a journal that has been damaged.
part of journal

// Reads each part by itself, so that damage to one costs no other. It's none if the sheets can't
// even be told apart.
fn salvage(text: Str) -> Journal? {
  lenient = json.Options { allow_duplicates: true, keep_deeper_raw: true }
  saved = json.parse_with(text, lenient) catch _ { return none }
  if saved.root().as_object() is none { return none }

  var journal = Journal { recent: json.try_decode<List<Text>>(saved.at("recent").json()) else [] }
  if not saved.at("sheets").has_value() { return journal }
  for member in try saved.at("sheets").as_object() {
    if json.try_decode<Sheet>(member.value.json()) is some(sheet)
        and not journal.sheets.has(member.name) {
      journal.sheets[member.name] = sheet
    } else {
      journal.has_lost_sheet = true
    }
  }

  journal
}
