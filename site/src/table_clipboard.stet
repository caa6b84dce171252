// Copies from the open table, and pastes into it.
import extra/data_table/clipboard_text
import ./editor
import ./entries { spread }
import ./selection

// Several cells go to the table even if one is open, since a tap before pasting may have opened it.
pub fn paste(event: TextEvent) {
  if event.text.is_empty() { return }
  values = clipboard_text.read(event.text)
  if event.in_text_field and values is [[text]] { return paste_in_field(event, text) }
  event.prevent_default()
  editor.cancel()
  editor.enter(spread(values, selection.block))
}

// A copied cell such as -5 is in quotes on the clipboard. The browser can paste any other itself.
fn paste_in_field(event: TextEvent, text: Str) {
  if text.trim() == event.text.trim() { return }
  (from, to) = event.selection else panic("a text field has a selection")
  event.prevent_default()
  open = editor.under_way else panic("only an open cell has a field")
  shown = open.typing.text else selection.texts[open.cell.line][open.cell.column]
  before_caret = "{shown[..from]}{text}"
  editor.set_typed("{before_caret}{shown[to..]}")
  Window.place_caret("cell-value", before_caret)
}

pub action copy_block() {
  restart if running

  block = selection.block
  texts: List<List<Text>> =
    selection.texts[block.top..=block.bottom].map(line => line[block.left..=block.right])
  if not await Clipboard.write(clipboard_text.write(texts)) {
    editor.complain("This browser wouldn't copy those cells.")
  }
}
