// What a whole `copy` does, though the machine only ever takes one step of it.
import ../machine { Machine, after_steps, ends_with }
import ../memory { word_count }
import ../program { Code }

// The words after that many passes of a loop that loads one, stores it, and adds 1 to each address.
spec fn after_loop(words: [u32], to: u32, from: u32, passes: Int) -> [u32] {
  claim result.size == words.size

  if passes <= 0 { return words }
  earlier = after_loop(words, to, from, passes - 1)
  loaded = earlier.get(from + passes - 1) else return earlier
  if to + passes - 1 >= earlier.size { return earlier }
  earlier.with_item_at(to + passes - 1, loaded)
}

// After any number of its steps, a copy has done as much as the loop would have. So this also says
// what a handler sees, and what's left when a word fails.
pub proof fn is_like_loop(start: Machine, code: Code, steps: Size) {
  require start.position.address < code.size

  spec instruction = code[start.position.address]
  spec to = start.registers[instruction.to()]
  spec from = start.registers[instruction.from]
  spec count = start.registers[instruction.count]

  require instruction.op == :copy and instruction.has_different_registers()
  require steps <= count and start.position.branches + steps < Int.max_value()
  decreases steps

  spec after = after_steps(start, code, steps)
  spec copied = min(steps, max(word_count - max(to, from), 0))
  claim after.memory.words[..] == after_loop(start.memory.words[..], to, from, steps)
  claim every register in 0..program.register_count {
    after.registers[register] - start.registers[register]
      == if register == instruction.to() or register == instruction.from {
        copied
      } else if register == instruction.count {
        -copied
      } else {
        0
      }
  }

  claim after.position.address == start.position.address + Int(0 < copied == count)
  claim after.position.branches <= start.position.branches + steps
  claim if copied < steps { ends_with(after, code, :outside_memory) }

  if steps > 0 { is_like_loop(start, code, steps - 1) }
}

// Whatever its addresses are, a copy of no words only moves on to the next instruction.
pub proof fn of_nothing_is_like_nop(start: Machine, code: Code, with_nop: Code) {
  require code.get(start.position.address) is some(instruction)
    and instruction.op == :copy
    and start.registers[instruction.count] == 0
  require with_nop.get(start.position.address)?.op == :nop
  claim identical(after_steps(start, code, 1), after_steps(start, with_nop, 1))
}
