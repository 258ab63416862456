// What's been typed, and the setup that the answers are for.
import ./examples { Example }
import ./field { Field }
import ./form { Form }
import ./setup { Setup }

// While a field is half typed, the last usable setup stays in place, and the answers are stale.
pub type Worksheet { pub readonly typed: Form, pub readonly setup: Setup }
  claim if @typed.setup() is some(usable) { identical(@setup, usable) }

pub fn Worksheet.new(take typed: Form) -> Worksheet {
  claim identical(result.typed, typed)

  setup =
    typed.setup() else Example.belt.form().setup() else panic("the belt example has a problem")
  Worksheet { typed, setup }
}

pub fn Worksheet.load(edit self, take typed: Form) {
  claim identical(@typed, typed)
  claim typed.setup() is not none or identical(@setup, old @setup)

  if typed.setup() is some(usable) { @setup = usable }
  @typed = typed
}

pub fn Worksheet.unusable_fields(self) -> List<Field> {
  // Unless it names a field, the answers are for just what's been typed.
  claim result.is_empty() == identical(@typed.setup(), some(@setup))

  Field.all.filter(field => @typed.problem(field) is not none)
}
