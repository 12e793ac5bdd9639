// The named misunderstandings. Each has a rewrite of the same name in rewrites/. When there are
// more wrong answers than a question needs, a tie goes to the one that's listed first.

pub type Misunderstanding =
  | inclusive_range
  | range_from_one
  | index_from_one
  | inclusive_slice
  | assignment_copies
  | call_copies
  | shallow_copy_is_deep
  | repeated_rows_separate
  | default_is_fresh
  | sorted_in_place
  | string_changes_in_place
  | slash_drops_fraction
  | double_slash_keeps_fraction
  | division_toward_zero
  | percent_is_quotient
  | power_is_product
  | digits_are_numbers
  | left_to_right
  | strict_includes_equal
  | plus_equals_replaces
  | every_true_branch
  | break_skips_one
  | continue_ends_loop
  | break_leaves_all_loops
  | while_stops_at_once
  | swap_in_sequence
  | local_changes_global
  | equal_left_out
  | and_or_swapped
  | else_always_runs
  | for_gives_positions
  | while_one_more_pass
  | base_case_ends_all
  | loop_runs_once
  | next_line_in_loop

// What leads a student to a wrong answer. A pair has the one that's listed earlier first.
pub type Cause = single(Misunderstanding) | pair(Misunderstanding, Misunderstanding)

pub fn Cause.names(self) -> Text {
  match self {
    :single(only) => only.name
    :pair(earlier, later) => "{earlier.name} + {later.name}"
  }
}

// No student can hold both of these.
pub table contradict(earlier: Misunderstanding, later: Misunderstanding) -> Bool {
  :double_slash_keeps_fraction | :division_toward_zero   => true
  :division_toward_zero        | :percent_is_quotient    => true
  :break_skips_one             | :break_leaves_all_loops => true
  :while_stops_at_once         | :while_one_more_pass    => true
  :while_one_more_pass         | :loop_runs_once         => true
  _                            | _                       => false
}

// What the student believes, and then what Python does.
pub table in_english(misunderstanding: Misunderstanding) -> Str {
  :inclusive_range             => "Thinks range() includes its stop value. It stops just before it."
  :range_from_one              => "Thinks range(n) counts from 1 to n. It counts from 0 to n - 1."
  :index_from_one              => "Thinks a[1] is the first item. Positions start at 0."
  :inclusive_slice             => "Thinks a[i:j] includes a[j]. A slice stops just before it."
  :assignment_copies           => "Thinks b = a copies a list or dict. Both names share one object."
  :call_copies                 => "Thinks a function gets a copy of a list or dict. It's shared."
  :shallow_copy_is_deep        => "Thinks a[:] or a.copy() copies inner lists too. They're shared."
  :repeated_rows_separate      => "Thinks [row] * n makes n separate rows. It repeats the same one."
  :default_is_fresh            => "Thinks a default argument is new in each call. It's made once."
  :sorted_in_place             => "Thinks sorted(a) changes a. It returns a new list."
  :string_changes_in_place     => "Thinks a method like s.upper() changes s. It returns a new string."
  :slash_drops_fraction        => "Thinks 7 / 2 is 3. It's 3.5, as / always gives a float."
  :double_slash_keeps_fraction => "Reads // as /, so 7 // 2 is 3.5 and 6 // 2 is 3.0. Both are 3."
  :division_toward_zero        => "Thinks -7 // 2 is -3 and -7 % 2 is -1. They're -4 and 1."
  :percent_is_quotient         => "Thinks % gives the quotient. It gives the remainder."
  :power_is_product            => "Thinks 2 ** 3 is 2 * 3. It's 2 * 2 * 2."
  :digits_are_numbers          => "Thinks '1' + '2' is 3 and '2' * 3 is 6. They're '12' and '222'."
  :left_to_right               => "Works out arithmetic from left to right, ignoring precedence."
  :strict_includes_equal       => "Thinks < and > are true of equal values. Only <= and >= are."
  :plus_equals_replaces        => "Thinks x += y replaces x with y. It adds y to x."
  :every_true_branch           => "Thinks every true elif runs. Only the first true branch does."
  :break_skips_one             => "Thinks break skips one pass of the loop. It ends the loop."
  :continue_ends_loop          => "Thinks continue ends the loop. It goes on to the next pass."
  :break_leaves_all_loops      => "Thinks break ends every loop around it. It ends the innermost."
  :while_stops_at_once         => "Thinks while stops once its test is false. It finishes the pass."
  :swap_in_sequence            => "Thinks a, b = b, a assigns in turn. It reads both values first."
  :local_changes_global        => "Thinks x = 1 in a function changes the global x. It sets a local."
  :equal_left_out              => "Thinks <= and >= are false of equal values. They're true."
  :and_or_swapped              => "Reads 'and' as 'or', and 'or' as 'and'. Only 'and' needs both."
  :else_always_runs            => "Thinks else always runs. It runs only if no test was true."
  :for_gives_positions         => "Thinks for x in a gives positions. It gives the items."
  :while_one_more_pass         => "Thinks while makes one more pass after a false test. It stops."
  :base_case_ends_all          => "Thinks the base case ends every call. Each caller goes on."
  :loop_runs_once              => "Thinks a loop's body runs only once. It repeats."
  :next_line_in_loop           => "Reads the line after a loop as inside it. It runs afterwards."
}

pub table in_korean(misunderstanding: Misunderstanding) -> Str {
  :inclusive_range             => "range()가 끝값을 포함한다고 본다. 실제로는 끝값 직전에서 멈춘다."
  :range_from_one              => "range(n)을 1부터 n까지로 본다. 실제로는 0부터 n - 1까지이다."
  :index_from_one              => "a[1]을 첫 번째 원소로 본다. 실제로는 인덱스가 0부터 시작한다."
  :inclusive_slice             => "a[i:j]가 a[j]를 포함한다고 본다. 실제로는 그 직전까지이다."
  :assignment_copies           => "b = a가 리스트 등을 복사한다고 본다. 실제로는 같은 객체이다."
  :call_copies                 => "함수가 리스트 등의 복사본을 받는다고 본다. 실제로는 원본을 받는다."
  :shallow_copy_is_deep        => "얕은 복사가 안쪽 리스트도 복사한다고 본다. 실제로는 공유한다."
  :repeated_rows_separate      => "[row] * n의 각 행이 별개라고 본다. 실제로는 모두 같은 객체이다."
  :default_is_fresh            => "기본값을 호출마다 새로 만든다고 본다. 실제로는 한 번만 만든다."
  :sorted_in_place             => "sorted(a)가 a를 바꾼다고 본다. 실제로는 새 리스트를 반환한다."
  :string_changes_in_place     => "s.upper() 등이 s를 바꾼다고 본다. 실제로는 새 문자열을 반환한다."
  :slash_drops_fraction        => "7 / 2를 3으로 본다. 실제로는 /의 결과가 실수이므로 3.5이다."
  :double_slash_keeps_fraction => "//를 /로 보아 7 // 2를 3.5, 6 // 2를 3.0으로 본다. 실제로는 둘 다 3이다."
  :division_toward_zero        => "-7 // 2를 -3, -7 % 2를 -1로 본다. 실제로는 각각 -4와 1이다."
  :percent_is_quotient         => "%가 몫을 구한다고 본다. 실제로는 나머지를 구한다."
  :power_is_product            => "2 ** 3을 2 * 3으로 본다. 실제로는 2 * 2 * 2이다."
  :digits_are_numbers          => "'1' + '2'를 3, '2' * 3을 6으로 본다. 실제로는 '12'와 '222'이다."
  :left_to_right               => "연산자 우선순위를 무시하고 왼쪽부터 차례로 계산한다."
  :strict_includes_equal       => "두 값이 같을 때에도 <와 >가 참이라고 본다. 실제로는 거짓이다."
  :plus_equals_replaces        => "x += y가 x를 y로 바꾼다고 본다. 실제로는 x에 y를 더한다."
  :every_true_branch           => "참인 elif가 모두 실행된다고 본다. 처음 참인 분기만 실행된다."
  :break_skips_one             => "break가 이번 반복만 건너뛴다고 본다. 실제로는 반복문을 끝낸다."
  :continue_ends_loop          => "continue가 반복문을 끝낸다고 본다. 실제로는 다음 반복으로 간다."
  :break_leaves_all_loops      => "break가 바깥 반복문도 끝낸다고 본다. 가장 안쪽 반복문만 끝낸다."
  :while_stops_at_once         => "조건이 거짓이 되는 즉시 while이 멈춘다고 본다. 본문은 마저 실행된다."
  :swap_in_sequence            => "a, b = b, a가 차례로 대입한다고 본다. 오른쪽을 먼저 모두 계산한다."
  :local_changes_global        => "함수 안의 대입이 전역 변수를 바꾼다고 본다. 지역 변수만 바뀐다."
  :equal_left_out              => "두 값이 같을 때 <=와 >=가 거짓이라고 본다. 실제로는 참이다."
  :and_or_swapped              => "and를 or로, or를 and로 본다. 실제로는 and만 둘 다 참이어야 한다."
  :else_always_runs            => "else가 항상 실행된다고 본다. 실제로는 참인 조건이 없을 때만 실행된다."
  :for_gives_positions         => "for x in a의 x를 인덱스로 본다. 실제로는 원소이다."
  :while_one_more_pass         => "조건이 거짓인 뒤에도 while이 한 번 더 반복한다고 본다. 실제로는 멈춘다."
  :base_case_ends_all          => "종료 조건이 모든 재귀 호출을 끝낸다고 본다. 호출한 쪽은 계속 실행된다."
  :loop_runs_once              => "반복문의 본문이 한 번만 실행된다고 본다. 실제로는 반복된다."
  :next_line_in_loop           => "반복문 다음 줄이 반복문 안에 있다고 본다. 실제로는 끝난 뒤에 실행된다."
}
