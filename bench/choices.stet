// Makes loops that choose among many arms. Each runs as many rounds as its argument says, and adds
// up the numbers of the arms that it takes.
import regcode { StackFunction }
import ./functions { function_of }

// It takes each arm in turn. The count has to be a power of two.
pub fn by_switch(arm_count: Size) -> List<StackFunction> {
  labels = List.filled_by(arm_count, arm => "arm{arm}").join(" ")
  looping("get 0; push {arm_count - 1}; bit_and; switch {labels}", arm_count)
}

// It does the same with a chain of comparisons.
pub fn by_comparisons(arm_count: Size) -> List<StackFunction> {
  chain = List.filled_by(arm_count - 1, arm => "get 2; push {arm}; eq; jump_if arm{arm}; ").join("")
  looping("get 0; push {arm_count - 1}; bit_and; set 2; {chain}jump arm{arm_count - 1}", arm_count)
}

// It always takes the last entry, which leads to arm 1.
pub fn by_last_entry(entry_count: Size) -> List<StackFunction> {
  looping("push {entry_count - 1}; switch {"arm0 ".repeat(entry_count - 1)}arm1 arm0", 2)
}

fn looping(choice: Str, arm_count: Size) -> List<StackFunction> {
  arms = List.filled_by(arm_count, arm => "arm{arm}:; get 1; push {arm}; add; set 1; jump next; ")
  ending = "next:; get 0; push 1; sub; dup; set 0; jump_if again; get 1; ret"
  [function_of("again:; {choice}; {arms.join("")}{ending}", 1, 3)]
}
