// A small module of stack code, written as a simple compiler would write it.
import regcode { StackFunction, assemble }

pub const gcd = 0
pub const fibonacci = 1
pub const count_primes = 2

// Euclid's algorithm. Its assignment (a, b) = (b, a % b) overwrites b while b is still on the
// stack.
const gcd_source = """
  again:
    get 1; jump_unless done
    get 1; get 0; get 1; rem; set 1; set 0
    jump again
  done:
    get 0; ret
  """

const fibonacci_source = """
    get 0; push 2; lt; jump_unless recurse
    get 0; jump done
  recurse:
    get 0; push 1; sub; call 1
    get 0; push 2; sub; call 1
    add
  done:
    ret
  """

// Counts the primes below local 0 with a sieve, which needs that many words of memory. The other
// locals are the count, the candidate and its multiple.
const count_primes_source = """
    push 2; set 2
  candidate:
    get 2; get 0; lt; jump_unless done
    get 2; load; jump_if next
    get 1; push 1; add; set 1
    get 2; dup; mul; set 3
  multiple:
    get 3; get 0; lt; jump_unless next
    get 3; push 1; store
    get 3; get 2; add; set 3
    jump multiple
  next:
    get 2; push 1; add; set 2
    jump candidate
  done:
    get 1; ret
  """

pub fn functions() -> List<StackFunction> {
  [
    StackFunction { parameter_count: 2, local_count: 2, code: assemble(gcd_source) },
    StackFunction { parameter_count: 1, local_count: 1, code: assemble(fibonacci_source) },
    StackFunction { parameter_count: 1, local_count: 4, code: assemble(count_primes_source) },
  ]
}
