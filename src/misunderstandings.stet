// The named misunderstandings. Each has a rewrite of the same name in rewrites/. The commonest come
// first, because this order breaks ties when there are more wrong answers than a question needs.

pub type Misunderstanding =
  | inclusive_range
  | range_from_one
  | index_from_one
  | inclusive_slice
  | assignment_copies
  | call_copies
  | shallow_copy_is_deep
  | repeated_rows_separate
  | default_is_fresh
  | sorted_in_place
  | string_changes_in_place

// What the student believes, and then what Python does.
pub table explanation(misunderstanding: Misunderstanding) -> Str {
  :inclusive_range         => "Thinks range() includes its stop value. It stops just before it."
  :range_from_one          => "Thinks range(n) counts from 1 to n. It counts from 0 to n - 1."
  :index_from_one          => "Thinks a[1] is the first item. Positions start at 0."
  :inclusive_slice         => "Thinks a[i:j] includes a[j]. A slice stops just before it."
  :assignment_copies       => "Thinks b = a copies a list or dict. Both names share one object."
  :call_copies             => "Thinks a function gets a copy of a list or dict. It's shared."
  :shallow_copy_is_deep    => "Thinks a[:] or a.copy() copies inner lists too. They're shared."
  :repeated_rows_separate  => "Thinks [row] * n makes n separate rows. It repeats the same one."
  :default_is_fresh        => "Thinks a default argument is new in each call. It's made once."
  :sorted_in_place         => "Thinks sorted(a) changes a. It returns a new list."
  :string_changes_in_place => "Thinks a method like s.upper() changes s. It returns a new string."
}
