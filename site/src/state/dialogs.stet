// Which dialogs are open. The evening's ledger opens by itself, so it has to wait for all of them.
import widgets/dialog

pub var is_almanac_open = false
pub var is_signpost_open = false
var open_questions = 0

pub live is_any_open = @is_almanac_open or @is_signpost_open or @open_questions > 0

pub fn set_almanac_open(is_open: Bool) { @is_almanac_open = is_open }

pub fn set_signpost_open(is_open: Bool) { @is_signpost_open = is_open }

// Asks a question, and returns whether the answer was yes.
pub fn ask(question: Str, detail: Str, accept: Str, is_destructive: Bool = false) -> Bool {
  @open_questions += 1
  on_exit(() => @open_questions -= 1)
  await dialog.confirm(question, detail: detail, accept: accept, is_destructive: is_destructive)
}
