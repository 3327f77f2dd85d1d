// Makes modules that keep calling functions which have many constants, and return before they read
// any. The last function of each adds up the results for every argument from its own down to 1.
import regcode { StackFunction }
import ./functions { function_of }

pub fn one_callee(constant_count: Size) -> List<StackFunction> {
  [returning_early(1, constant_count), looping("get 0; call 0")]
}

// The calls take turns between two such functions, and reach the second through a third.
pub fn two_callees(constant_count: Size) -> List<StackFunction> {
  [
    returning_early(1, constant_count),
    returning_early(1 + constant_count, constant_count),
    function_of("get 0; call 1; ret", 1, 1),
    looping(
      "get 0; push 1; bit_and; jump_if odd; get 0; call 0; jump add; odd:; get 0; call 2; add:"
    ),
  ]
}

// It returns its argument, unless that's 0.
fn returning_early(first_constant: Int, constant_count: Size) -> StackFunction {
  additions = List.filled_by(constant_count, i => "push {first_constant + i}; add; ").join("")
  function_of("get 0; jump_unless rare; get 0; ret; rare:; push 0; {additions}ret", 1, 1)
}

fn looping(term: Str) -> StackFunction {
  ending = "get 0; push 1; sub; dup; set 0; jump_if again; get 1; ret"
  function_of("again:; {term}; get 1; add; set 1; {ending}", 1, 2)
}
