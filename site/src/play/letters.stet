// A cake's marks as the save has them: three letters for each edge, one for each plan.
import ../rules/marks { Mark, Marks }
import ../rules/party { Party }
import ../rules/sheet { Sheet }

table letter_for(mark: Mark) -> Ascii {
  :open => '.'
  :cut  => '|'
  :iced => '='
}

pub fn write_marks(edges: [Marks]) -> Text {
  var text = ""
  for marks in edges {
    for party in Party.all { text.push(letter_for(marks.get(party))) }
  }

  text
}

// Saved text may have been damaged, so each mark is made as if the player were making it. Returns
// false if the text is for a cake of another size.
pub fn read_marks(edit sheet: Sheet, text: Str) -> Bool {
  if text.size != 3 * sheet.marks.size { return false }
  for at, letter in text.bytes {
    mark = Mark.all.first_where(mark => letter_for(mark) == letter) else continue
    sheet.put(Party.all[at % 3], at / 3, mark)
  }

  true
}
