// The named misunderstandings. Each has a rewrite of the same name in rewrites/. The commonest come
// first, because this order breaks ties when there are more wrong answers than a question needs.

pub type Misunderstanding =
  | inclusive_range
  | range_from_one
  | index_from_one
  | inclusive_slice
  | assignment_copies
  | call_copies
  | shallow_copy_is_deep
  | repeated_rows_separate
  | default_is_fresh
  | sorted_in_place
  | string_changes_in_place
  | slash_drops_fraction
  | double_slash_keeps_fraction
  | division_toward_zero
  | percent_is_quotient
  | power_is_product
  | digits_are_numbers
  | left_to_right
  | strict_includes_equal
  | plus_equals_replaces
  | every_true_branch
  | break_skips_one
  | continue_ends_loop
  | break_leaves_all_loops
  | while_stops_at_once
  | swap_in_sequence
  | local_changes_global

// What the student believes, and then what Python does.
pub table explanation(misunderstanding: Misunderstanding) -> Str {
  :inclusive_range             => "Thinks range() includes its stop value. It stops just before it."
  :range_from_one              => "Thinks range(n) counts from 1 to n. It counts from 0 to n - 1."
  :index_from_one              => "Thinks a[1] is the first item. Positions start at 0."
  :inclusive_slice             => "Thinks a[i:j] includes a[j]. A slice stops just before it."
  :assignment_copies           => "Thinks b = a copies a list or dict. Both names share one object."
  :call_copies                 => "Thinks a function gets a copy of a list or dict. It's shared."
  :shallow_copy_is_deep        => "Thinks a[:] or a.copy() copies inner lists too. They're shared."
  :repeated_rows_separate      => "Thinks [row] * n makes n separate rows. It repeats the same one."
  :default_is_fresh            => "Thinks a default argument is new in each call. It's made once."
  :sorted_in_place             => "Thinks sorted(a) changes a. It returns a new list."
  :string_changes_in_place     => "Thinks a method like s.upper() changes s. It returns a new string."
  :slash_drops_fraction        => "Thinks 7 / 2 is 3. It's 3.5, as / always gives a float."
  :double_slash_keeps_fraction => "Thinks 7 // 2 is 3.5. It's 3, as // rounds down."
  :division_toward_zero        => "Thinks -7 // 2 is -3 and -7 % 2 is -1. They're -4 and 1."
  :percent_is_quotient         => "Thinks % gives the quotient. It gives the remainder."
  :power_is_product            => "Thinks 2 ** 3 is 2 * 3. It's 2 * 2 * 2."
  :digits_are_numbers          => "Thinks '1' + '2' is 3 and '2' * 3 is 6. They're '12' and '222'."
  :left_to_right               => "Works out arithmetic from left to right, ignoring precedence."
  :strict_includes_equal       => "Thinks < and > are true of equal values. Only <= and >= are."
  :plus_equals_replaces        => "Thinks x += y replaces x with y. It adds y to x."
  :every_true_branch           => "Thinks every true elif runs. Only the first true branch does."
  :break_skips_one             => "Thinks break skips one pass of the loop. It ends the loop."
  :continue_ends_loop          => "Thinks continue ends the loop. It goes on to the next pass."
  :break_leaves_all_loops      => "Thinks break ends every loop around it. It ends the innermost."
  :while_stops_at_once         => "Thinks while stops once its test is false. It finishes the pass."
  :swap_in_sequence            => "Thinks a, b = b, a assigns in turn. It reads both values first."
  :local_changes_global        => "Thinks x = 1 in a function changes the global x. It sets a local."
}
