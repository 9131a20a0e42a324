// Why no share goes past its limits.

part of shares

proof fn portion_grows_slowly(amount: Int, part: Int, more: Int, whole: Int) {
  require 0 <= amount <= whole and 0 <= part <= part + more <= whole
  claim 0 <= portion(amount, part + more, whole) - portion(amount, part, whole) <= more
}
