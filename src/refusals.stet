// Why the player can't do something.
import ./steps { Manner }

pub type Refusal =
  | unknown_command
  | unknown_craft
  | unknown_step
  | unknown_material
  | unknown_centuries
  | no_words
  | not_taught
  | not_watching
  | lesson_open
  | no_lesson_open
  | second_lesson
  | empty_lesson
  | taught_today
  | second_chance
  | nothing_to_repair
  | still_harmful
  | better_left_lost
  | not_performed
  | second_song
  | second_warning
  | needs_no_material
  | scarce_material
  | no_file_named

pub table message(refusal: Refusal) -> Str {
  :unknown_command   => "Nobody knows what you mean. Type help for the commands."
  :unknown_craft     => "Which craft? Type look for their names, and then something like: teach fish."
  :unknown_step      => "Which step? Give one of the numbers in the list."
  :unknown_material  => "Which material? Type use and the step's number to see what there is."
  :unknown_centuries => "How many centuries? Give a number from 1 to 100."
  :no_words          => "Add what? Try something like: add bow to the gulls."
  :not_taught        => "You have never taught them that."
  :not_watching      => "Watch a ceremony first."
  :lesson_open       => "You are in the middle of a lesson. Type done to teach it, or cancel."
  :no_lesson_open    => "That is for a lesson, and you have not begun one."
  :second_lesson     => "The light is going. There is time for only one lesson on each visit."
  :empty_lesson      => "A lesson needs at least one step."
  :taught_today      => "You taught it only today. Give it a hundred years."
  :second_chance     => "The keepers have heard you out once, and will not again this century."
  :nothing_to_repair => "That step has not slipped, so there is nothing to repair."
  :still_harmful     => "That step does harm, and a repair would not cure it. Type drop and its number to stop it."
  :better_left_lost  => "That step did nothing but harm, and is better left lost."
  :not_performed     => "Nobody does that any more. Only a repair would bring it back."
  :second_song       => "They can only carry one song for each custom, and this one has its song."
  :second_warning    => "They can only dread one thing in each custom, and this one has its warning."
  :needs_no_material => "That step takes no material."
  :scarce_material   => "There is none of that to be had this century."
  :no_file_named     => "Save where? Try something like: save village."
}

// Why a custom can't have two reasons that are told in this manner, if it can't.
pub table refusal_of_second(manner: Manner) -> Refusal? {
  :explanation => none
  :song        => :second_song
  :warning     => :second_warning
}
