// The named misunderstandings. Each has a rewrite of the same name in rewrites/. The commonest come
// first, because this order breaks ties when there are more wrong answers than a question needs.

pub type Misunderstanding = inclusive_range | range_from_one | index_from_one | inclusive_slice

// What the student believes, and then what Python does.
pub table explanation(misunderstanding: Misunderstanding) -> Str {
  :inclusive_range => "Thinks range() includes its stop value. It stops just before it."
  :range_from_one  => "Thinks range(n) counts from 1 to n. It counts from 0 to n - 1."
  :index_from_one  => "Thinks a[1] is the first item. Positions start at 0."
  :inclusive_slice => "Thinks a[i:j] includes a[j]. A slice stops just before it."
}
