// Runs a game on a machine of either byte order. It's written from README.md's description of the
// console, and shares no code with the analysis.

pub data Trace {
  outputs: List<u32> = [],
  accesses: List<(Int, Int)> = [],         // Each one's offset in the data and width.
  calls: List<(u32, u32, u32, u32)> = [],  // Each one's target, r0, r1 and r2.
  // Whether it worked out a number of 2^30 or more, of either sign.
  is_near_wrapping: Bool = false,
  is_finished: Bool = false,  // It's false if the game ran out of steps or left the data.
}

type Frame { registers: [u32; 16], resume_at: Int, result: u8 }

pub fn run(code: [u8], data: [u8], is_little_endian: Bool, max_steps: Int) -> Trace {
  var trace = Trace {}, memory = copy data, frames = List<Frame>(), r = [u32(0); 16], pc = 0
  for _ in 0..max_steps {
    (opcode, a, b, c) = (code[pc], code[pc + 1], code[pc + 2], code[pc + 3])
    constant = code.load_be32(pc + 4)
    x = if c == 0xff { constant } else { r[c] }
    pc += 8
    match opcode {
      0x01 => for i in a..16 { r[i] = 0 }
      0x02 => {
        frame = frames.pop() else return Trace { ..trace, is_finished: true }
        (r, pc) = (frame.registers, frame.resume_at)
        r[frame.result] = x
      }
      0x03 => {
        trace.calls.push((constant, r[0], r[1], r[2]))
        frames.push(Frame { registers: r, resume_at: pc, result: a })
        pc = constant
      }
      0x04 => pc = constant
      0x05 => r[a] = x
      0x06 => trace.outputs.push(r[a])
      0x10..=0x17 => {
        r[a] = arithmetic(opcode, r[b], x)
        if Int(i32.wrap(r[a])).abs() >= 1 << 30 { trace.is_near_wrapping = true }
      }
      0x40..=0x43 => if [r[a] == r[b], r[a] != r[b], r[a] < r[b], r[a] >= r[b]][opcode & 3] {
        pc = constant
      }
      else => {
        (at, width) = (Int(r[b] +% constant) - 0x1000_0000, 1 << Int(opcode & 3))
        if not 0 <= at <= memory.size - width { return trace }
        trace.accesses.push((at, width))
        var loaded = u32(0)
        for i in 0..width {
          shift = 8 * if is_little_endian { i } else { width - 1 - i }
          loaded |= u32(memory[at + i]) << shift
          if opcode >= 0x30 { memory[at + i] = u8.wrap(r[a] >> shift) }
        }

        if opcode < 0x30 { r[a] = loaded }
      }
    }
  }

  trace
}

fn arithmetic(opcode: u8, a: u32, b: u32) -> u32 {
  [a +% b, a -% b, a *% b, a & b, a | b, a ^ b, a <<% (b & 31), a >> (b & 31)][opcode & 7]
}
