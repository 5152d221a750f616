// A toy machine runs a storage engine that has a bug, and the run's history shows where it is.
import writehistory { History, Segment, When, Write }

// The engine's one row has an eight-byte name, and then a four-byte balance.
const name = 0x10
const balance = 0x18

type Operation = store_word(Int, u32) | copy_string(Int, Text)
data Instruction { routine: Text, operation: Operation }

const program: List<Instruction> = [
  Instruction { routine: "insert_name", operation: :copy_string(name, "Peg") },
  Instruction { routine: "insert_balance", operation: :store_word(balance, 1000) },
  Instruction { routine: "replay_log", operation: :store_word(balance, 1000) },
  Instruction { routine: "rename", operation: :copy_string(name, "Margaret") },
  Instruction { routine: "undo_rename", operation: :copy_string(name, "Peg") },
]

// Runs the program, and records each store with the program counter as its writer.
fn run() -> History {
  var history = History.new([Segment { address: name, bytes: List.filled(16, u8(0xff)) }])
  for counter, instruction in program {
    (step, writer) = (counter + 1, u64(counter))
    match instruction.operation {
      :store_word(address, value) => history.record_word(step, writer, u64(address), 4, value)
      :copy_string(address, text) => history.record(step, writer, u64(address), "{text}\0")
    }
  }

  history
}

fn describe(write: Write) -> Text { "{program[Int(write.writer)].routine} at step {write.step}" }

fn print_bytes(history: History, address: u64, size: Size, at: When) {
  bytes = history.read(address, size, at)
  for i, origin in history.origins(address, size, at) {
    source = if origin is :written(write) { describe(write) } else { "initial contents" }
    Console.print("  0x{(address + u64(i)).hex(2)}  {bytes[i].hex(2)}  {source}")
  }
}

fn main() {
  history = run()
  Console.print("The balance should be 1000, and is {history.read_word(balance, 4, :end)}.")

  for period in history.periods_holding_word(balance, 4, 1000) {
    began = period.began_by.map(describe) else "the start"
    ended = period.ended_by.map(describe) else "the end"
    Console.print("It was right from {began} until {ended}.")
  }

  if history.previous_write(balance, 4, :end) is some(write) {
    Console.print("Its last writer stored {write.size} bytes at 0x{write.address.hex(2)}.")
  }

  Console.print("The bytes around it came from:")
  print_bytes(history, balance - 1, 6, :end)
}
