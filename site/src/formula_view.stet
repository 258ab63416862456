// Typesets equations. Hidden brackets and signs make each read as a line of text too, for a screen
// reader or the clipboard.
import ./figures
import ./formula { Equation, Formula }

const digits = 6

pub view Equations(equations: List<Equation>) {
  <dl class="equations">
    for equation in equations {
      <div>
        <dt>{equation.meaning}</dt>
        <dd>
          <span class="step">
            <Term term={equation.subject}/> " = " <Term term={equation.formula}/>
          </span>
          <span class="step worked">" = " <Term term={equation.formula} has_numbers={true}/></span>
          <span class="step">
            " = " <b>"{figures.signed(equation.subject.value(), digits)} {equation.unit}"</b>
          </span>
        </dd>
      </div>
    }
  </dl>
}

view Term(term: Formula, has_numbers: Bool = false) {
  match term {
    :constant(number) => "{figures.plain(number)}"
    :symbol(symbol) if has_numbers => "{figures.signed(symbol.value, digits)}"
    :symbol(symbol) => {
      <var>{symbol.letter}</var>
      if not symbol.subscript.is_empty() { <sub>{symbol.subscript}</sub> }
    }
    :sum(left, right) => {
      <Term term={left} has_numbers={has_numbers}/>
      " + "
      <Term term={right} has_numbers={has_numbers}/>
    }
    :difference(left, right) => {
      <Term term={left} has_numbers={has_numbers}/>
      " − "
      <Factor term={right} has_numbers={has_numbers}/>
    }
    :product(left, right) => {
      <Factor term={left} has_numbers={has_numbers}/>
      if has_numbers { " × " } else { <span class="gap"></span> }
      <Factor term={right} has_numbers={has_numbers}/>
    }
    :fraction(top, bottom) => <span class="fraction">
      <Enclosed term={top} has_numbers={has_numbers}/>
      <span class="bar"><span class="sr-only">"/"</span></span>
      <Enclosed term={bottom} has_numbers={has_numbers}/>
    </span>
    :square(base) => {
      <Factor term={base} has_numbers={has_numbers}/> "²"
    }
    :square_root(inside) => <Root term={inside} has_numbers={has_numbers} is_cube={false}/>
    :cube_root(inside) => <Root term={inside} has_numbers={has_numbers} is_cube={true}/>
    :logarithm(inside) => {
      "ln" <Brackets><Term term={inside} has_numbers={has_numbers}/></Brackets>
    }
    :decay(inside) => {
      "exp" <Brackets>"−" <Factor term={inside} has_numbers={has_numbers}/></Brackets>
    }
  }
}

view Factor(term: Formula, has_numbers: Bool) {
  if term is :sum(_, _) | :difference(_, _) {
    <Brackets><Term term={term} has_numbers={has_numbers}/></Brackets>
  } else {
    <Term term={term} has_numbers={has_numbers}/>
  }
}

view Brackets(children: view()) {
  <span class="brackets">
    <span class="sr-only">"("</span> <span>children()</span> <span class="sr-only">")"</span>
  </span>
}

// A fraction's bar or a root's line already groups this for the eye.
view Enclosed(term: Formula, has_numbers: Bool) {
  live is_simple = term is :constant(_) | :symbol(_) | :square(_)

  <span>
    if not @is_simple { <span class="sr-only">"("</span> }
    <Term term={term} has_numbers={has_numbers}/>
    if not @is_simple { <span class="sr-only">")"</span> }
  </span>
}

view Root(term: Formula, has_numbers: Bool, is_cube: Bool) {
  <span class="root" class.cube={is_cube}>
    <span class="sr-only">
      if is_cube { "∛" } else { "√" }
    </span>
    <svg viewBox="0 0 10 20" preserveAspectRatio="none" aria-hidden="true">
      <path d="M0 13L2.5 11.5L5.5 20L10 0"/>
    </svg>
    <Enclosed term={term} has_numbers={has_numbers}/>
  </span>
}
