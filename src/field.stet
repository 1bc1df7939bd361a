// A field in a question, which comes filled in with the likeliest answer.
import time { Date }
import extra/term_ui as ui
import extra/tui

// Until it's edited, the next thing that's typed or pasted replaces its text.
pub data Field { text: Text, is_edited: Bool = false }

pub fn Field.date(self) -> Date? { Date.read(@text.trim()) }

pub fn Field.show(edit self, name: Str) {
  if ui.has_focus(name) and not @is_edited {
    ui.intercept_keys(event => {
      if is_text(event) { @text.clear() }
      if is_text(event) or is_editing_key(event) { @is_edited = true }
      false
    })
  }

  _ = ui.text_input(name, edit @text, width: :fixed(15))
}

fn is_text(event: tui.Event) -> Bool { event is :key(:char(_), :plain) | :paste(_) }

// The keys with which a text input deletes, or moves its cursor.
fn is_editing_key(event: tui.Event) -> Bool {
  match event {
    :key(:backspace | :delete | :left | :right | :home | :end, _) => true
    :key(:char('a' | 'b' | 'e' | 'f' | 'h' | 'k' | 'u' | 'w'), :ctrl) => true
    :key(:char('b' | 'd' | 'f'), :alt) => true
    else => false
  }
}
