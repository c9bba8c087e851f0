// Gives one of the model's worlds to the program, which sees it only as text.
import ../helpers { Answer, answer_to }
import ./booking_model
import ./model { World }
import ./printout { Calendar, Checklist }

pub fn answer_in(world: World, wanted_delay: Size = 0) -> Answer {
  answer_to(world.rules_text(), world.trip_text(), wanted_delay)
}

pub data Printed { calendar: Calendar, checklist: Checklist, delay_text: Text }

// Reads back the world's plan, if it has one, and checks that just its bookings are marked.
pub fn printed_in(world: World, wanted_delay: Size) -> Printed? {
  answer = answer_in(world, wanted_delay)
  if not answer.is_planned() { return none }
  calendar = printout.calendar(answer.calendar_text())
  checklist = printout.checklist(answer.checklist_text())
  booking_model.expect_right_marks(world, calendar, checklist)
  Printed { calendar, checklist, delay_text: answer.delay_text() }
}
