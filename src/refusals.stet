// What a caller is told when a makeup can't be booked, or given a wait.
import error
import ./rules/offers { Refusal }

pub fn no_such_makeup() -> error.Error { error.not_found("There's no such makeup.") }

pub fn conflict(reason: Refusal) -> error.Error {
  match reason {
    :already_booked => error.conflict("That makeup is booked or used.", code: "already_booked")
    :started => error.conflict("That class has started.", code: "started")
    :class_off => error.conflict("That class isn't being held.", code: "class_off")
    :before_absence =>
      error.conflict("That class isn't after the missed one.", code: "before_absence")
    :expired => error.conflict("The makeup expires before that class.", code: "expired")
    :on_break => error.conflict("The student is on a break that day.", code: "on_break")
    :wrong_level =>
      error.conflict("That isn't the student's level on that day.", code: "wrong_level")
    :clash => error.conflict("The student has a class at that time.", code: "clash")
    :full => error.conflict("That class is full.", code: "full")
  }
}
