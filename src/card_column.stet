// The column that says which card each line of a table is on.
import unicode
import extra/term_ui as ui
import ./cards { CardName }

const title = "Card"

// Returns a column that fits these cards' names, or no column unless there are several.
pub fn of(names: [CardName]) -> List<ui.TableColumn> {
  if names.size < 2 { return [] }
  var width = title.size
  for name in names { width = max(width, unicode.display_width(name)) }
  [ui.TableColumn { title, width: :fixed(width) }]
}
