import ./calculator
import ./field { Field }
import ./form { Form }
import ./slider_view { Slider }

pub view Inputs() {
  <form aria-label="Move, load and motor" on.submit={}>
    <fieldset>
      <legend>"Move"</legend>
      <Entry field={:distance}/>
      <Slider field={:distance} low={0.1} high={1e4}/>
      <Entry field={:speed}/>
      <Slider field={:speed} low={10.0} high={1e4}/>
      <Entry field={:acceleration}/>
      <Slider field={:acceleration} low={100.0} high={1e5}/>
      <Entry field={:jerk}/>
      <Slider field={:jerk} low={1e3} high={1e7}/>
    </fieldset>
    <fieldset>
      <legend>"Load"</legend>
      <Entry field={:mass}/>
      <Entry field={:friction}/>
      <Entry field={:drag}/>
    </fieldset>
    <fieldset>
      <legend>"Motor"</legend>
      <Entry field={:peak_torque}/>
      <Entry field={:continuous_torque}/>
      if are_ratings_swapped(calculator.typed) {
        <p class="note warning">"That's above the peak rating. Are the two swapped?"</p>
      }
      <Entry field={:time_constant}/>
      <Entry field={:rotor_inertia}/>
    </fieldset>
    <fieldset>
      <legend>"Motor's torque curve"</legend>
      <p class="help">"From the datasheet. Leave all three blank for no curve."</p>
      <Entry field={:full_rpm}/>
      <Entry field={:highest_rpm}/>
      <Entry field={:last_torque}/>
    </fieldset>
    <fieldset>
      <legend>"Drive and timing"</legend>
      <Entry field={:travel_per_turn}/>
      <Entry field={:counts_per_turn}/>
      <Entry field={:rest}/>
      <Entry field={:period}/>
    </fieldset>
  </form>
}

fn are_ratings_swapped(typed: Form) -> Bool {
  peak = typed.number(:peak_torque) else return false
  continuous = typed.number(:continuous_torque) else return false
  continuous > peak
}

table hint(field: Field) -> Str {
  :distance          => "From one stop to the other. It's rounded to a whole encoder count."
  :speed             => "The fastest that the carriage may go."
  :acceleration      => "How hard it may speed up and brake."
  :jerk              => "How suddenly the acceleration may change. Lower is smoother."
  :mass              => "The carriage and all that it carries."
  :friction          => "A steady force against the motion. Include the screw's or the belt's losses."
  :drag              => "Friction that grows with speed, in newtons for each m/s. Use 0 if you don't know it."
  :travel_per_turn   => "How far one turn of the motor moves the carriage, after any gearing."
  :counts_per_turn   => "Encoder counts in one turn of the motor, after quadrature."
  :rotor_inertia     => "All that turns, as the motor feels it: rotor, coupling, screw or pulleys."
  :peak_torque       => "The most torque that the motor and its drive can give. With no curve, it has to hold at this move's speeds."
  :continuous_torque => "The torque that the motor can hold all day without overheating."
  :time_constant     => "How long the winding takes to warm 63% of the way. If in doubt, a short one is safer."
  :full_rpm          => "The motor has its peak rating up to this speed, and less above it."
  :highest_rpm       => "The fastest that the motor may turn."
  :last_torque       => "What's left of the peak rating at the highest speed. It falls to this in a straight line."
  :rest              => "How long the machine waits between the end of one move and the start of the next."
  :period            => "The time between rows of the position table."
}

view Entry(field: Field) {
  live problem = calculator.typed.problem(field)

  <div class="entry">
    <label for="field-{field.name}" data-tip={hint(field)}>{field.label}</label>
    <span class="input">
      <input
        id="field-{field.name}"
        inputmode="decimal"
        autocomplete="off"
        data-tip={hint(field)}
        data-tip-side="top"
        aria-invalid={@problem is not none}
        aria-describedby="unit-{field.name} problem-{field.name}"
        value={calculator.typed.text(field)}
        on.input={calculator.change_one_field(field, value)}
      />
      <span id="unit-{field.name}" class="unit">{field.unit}</span>
    </span>
  </div>
  if @problem is some(problem) {
    <p id="problem-{field.name}" class="note danger">{problem}</p>
  }
}
