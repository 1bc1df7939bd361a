// Styles, columns and small widgets that the screens share.
import extra/term_ui as ui
import extra/tui { Style }

pub const plain = Style {}
pub const strong = Style { bold: true }
pub const chosen = Style { color: :cyan, bold: true, reverse: true }
pub const quiet = Style { dim: true }
pub const good = Style { color: :green }
pub const caution = Style { color: :yellow }
pub const bad = Style { color: :red, bold: true }

// Shows the message, if there is one, cut short to fit.
pub fn warning(message: Text?, style: Style, max_rows: Size) {
  text = message else return
  ui.column(height: :at_most(max_rows), children: () => ui.text(text, style: style))
}

pub const day_width = 11

pub fn day_column(title: Str) -> ui.TableColumn {
  ui.TableColumn { title, width: :fixed(day_width) }
}

// A zero is a dot, so that the numbers that matter stand out.
pub fn number(count: Int, style: Style = plain, width: ui.Length = :auto) {
  (text, shown_in) = if count == 0 { ("·", quiet) } else { (count.with_commas(), style) }
  ui.label(text, style: shown_in, align: :right, width: width)
}
