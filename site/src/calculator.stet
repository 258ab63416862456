// The page's state: what's been typed, and the report on it.
import router
import ./form { Field, Form }
import ./link
import ./report { Report }
import ./worksheet { Worksheet }

var sheet = Worksheet(link.read(name => router.query(name)))

pub live typed = @sheet.typed
live setup = @sheet.setup
pub live answers = Report(@setup)
pub live unusable_fields = @sheet.unusable_fields()
pub live is_stale = not @unusable_fields.is_empty()

pub fn load(take next: Form) {
  @sheet.load(next)
  router.replace(link.address(@typed))
}

pub fn enter(field: Field, text: Str) {
  var next = @typed
  next.set(field, text)
  load(next)
}
