// Formulas as trees, so that one can be drawn with letters, drawn with numbers, and checked.

pub data Symbol { letter: Text, subscript: Text = "", value: F64 }

pub type Formula =
  | constant(F64)
  | symbol(Symbol)
  | sum(Formula, Formula)
  | difference(Formula, Formula)
  | product(Formula, Formula)
  | fraction(Formula, Formula)
  | square(Formula)
  | square_root(Formula)
  | cube_root(Formula)
  | logarithm(Formula)
  | decay(Formula)

pub fn named(letter: Str, subscript: Str, value: F64) -> Formula {
  :symbol(Symbol { letter, subscript, value })
}

pub fn Formula.plus(self, other: Formula) -> Formula { :sum(self, other) }

pub fn Formula.minus(self, other: Formula) -> Formula { :difference(self, other) }

pub fn Formula.times(self, other: Formula) -> Formula { :product(self, other) }

pub fn Formula.over(self, other: Formula) -> Formula { :fraction(self, other) }

pub fn Formula.scaled(self, factor: F64) -> Formula { :product(:constant(factor), self) }

pub fn Formula.value(self) -> F64 {
  match self {
    :constant(number) => number
    :symbol(symbol) => symbol.value
    :sum(left, right) => left.value() + right.value()
    :difference(left, right) => left.value() - right.value()
    :product(left, right) => left.value() * right.value()
    :fraction(top, bottom) => top.value() / bottom.value()
    :square(base) => base.value().powi(2)
    :square_root(inside) => inside.value().sqrt()
    :cube_root(inside) => inside.value().cbrt()
    :logarithm(inside) => inside.value().ln()
    :decay(inside) => (-inside.value()).exp()
  }
}

// The subject's value is the one that the page uses. Tests check that the formula gives the same.
pub data Equation { key meaning: Text, subject: Formula, formula: Formula, unit: Text }

pub fn Equation.new(meaning: Str, subject: Formula, formula: Formula, unit: Str) -> Equation {
  Equation { meaning, subject, formula, unit }
}
