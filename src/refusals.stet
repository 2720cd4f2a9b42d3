// Why a command did nothing. It fails with a Flaw if the house itself would be wrong.
pub table Refusal   | message: Str {
  spoiled_number    | "That wasn't a number, so nothing was done. Type it with no unit, as in 90."
  second_mark       | "A number can have only one decimal mark."
  too_many_decimals | "A length in meters can have only two decimals, as in 1.20."
  no_digit          | "A number needs a digit, as in .9 or 4. To slide an opening, press < or >."
  too_many_digits   | "A number can't have more than 5 digits."
  mark_in_courses   | "That key counts courses, so its number can't have a decimal mark."
  takes_no_number   | "That key doesn't take a length or a count."
  off_grid          | "Distances go in steps of 5 cm."
  off_plot          | "That's beyond the plot, which reaches 50 m each way."
  crooked           | "A wall has to run straight across or down. Esc cancels it."
  no_wall           | "Move to a wall first."
  wall_ends         | "That's past the end of the wall. Press e to go back to the plan."
  no_opening        | "Move to a door, a window or a future doorway first."
  no_sill           | "Only a window has a sill."
  no_such_opening   | "An opening can't be that size, or go that far."
  no_such_height    | "Walls can be 1 to 40 courses tall."
  no_such_bearing   | "A lintel's bearing can be 10 to 60 cm."
  not_laid          | "Mend the wall that can't be bonded first."
  no_walls          | "Draw a wall first."
  no_cuts           | "No block has to be cut."
  no_nudges         | "No small move of an opening would save a cut."
  nothing_to_undo   | "There's nothing to undo."
  nothing_to_redo   | "There's nothing to redo."
}
