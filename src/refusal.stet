// The reasons why a job that was read correctly gets no plan.
import system
import ./equipment { Equipment }
import ./plan { Violation }
import ./rooms

pub type Refusal =
  | no_length(shortest: Int, longest: Int)
  | unwirable_face(name: Text, panel_count: Int, shortest: Int, longest: Int)
  | too_few_inputs(inputs: Int, strings_per_input: Int)
  | too_little_room(rooms: List<Size>)
  | gave_up
  | unsafe_lengths(shortest: Int, longest: Int)
  | bad_old_plan(Violation)

pub fn Refusal.no_fit(figures: Equipment) -> Refusal {
  if figures.inverter.max_amps is not none {
    return :too_little_room(rooms.for_each_figure(figures))
  }

  :too_few_inputs(figures.inverter.inputs, figures.inverter.strings_per_input)
}

pub Refusal is Shown {
  fn text(self) -> LogLine {
    match self {
      :no_length(shortest, longest) => "no string length suits the inverter: the heat needs at least {shortest}, and the cold allows at most {longest}"
      :unwirable_face(name, panel_count, shortest, longest) =>
        "strings of {shortest} to {longest} panels can't add up to the {panel_count} on face {name}"
      :too_few_inputs(inputs, strings_per_input) => "no allowed strings fit the inverter (inputs: {inputs}, equal strings per input: {strings_per_input})"
      :too_little_room(each_room) => {
        listed = system.unquoted_line(each_room.map(room => "{room}").join(", "))
        "no allowed strings fit the inverter (room for strings: {listed})"
      }
      :gave_up => "the search for strings that fit the inverter gave up. A plan may exist, and more inputs would make one easier to find"
      :unsafe_lengths(shortest, longest) => "the old module allows {shortest} to {longest} panels, which is outside the inverter's voltages"
      :bad_old_plan(violation) => "the old module's plan is wrong: {violation.message}"
    }
  }
}
