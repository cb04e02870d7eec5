// What the commands print.
import unicode
import ./directory { Directory, Editor }

fn workplace(editor: Editor) -> Text { editor.post.map(post => post.label()) else "former editor" }

pub fn editors(directory: Directory) -> Text {
  unicode.format_table(
    directory.editors.map((id, editor) => [id, editor.name, workplace(editor)]),
    [],
  )
}
