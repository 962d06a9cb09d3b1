// What each of a program's labels names, and where it may be used.
import ./alu { Word }
import ./syntax { Mistake }

// Code and data are numbered separately, so an address in one means nothing in the other.
pub type Section = code | data

// A block of data starts at each labeled `.word` or `.space`, and goes on until the next one
// starts. It may be empty, so its address doesn't tell it from the next. This is its position among
// them.
type BlockNumber = distinct u32

// A label is in doubt if it stands alone after data, and no more data comes next. It names code,
// but may have been meant as the end of that data, so it can only be a target.
type Place =
  | waiting  // It's been declared, but what it names hasn't been read yet.
  | code(address: Word)
  | in_doubt(address: Word)
  | data(BlockNumber)

pub type Labels { places: Map<Text, Place>, block_starts: List<Word>, data_end: Word }

// Some words of data, one after another.
pub data Span { start: Word, size: Word }

pub fn Labels.new() -> Labels { Labels { places: Map(), block_starts: [], data_end: 0 } }

// Takes the name at once, so that a second use of it is refused on its own line. The label has to
// be placed before it's looked up.
pub fn Labels.declare(edit self, label: Str) {
  if not syntax.is_label(label) { fail Mistake { message: "'{label}' can't be a label" } }
  if @places.has(label) { fail Mistake { message: "'{label}' is defined twice" } }
  @places[label] = :waiting
}

pub fn Labels.place_in_code(edit self, label: Str, address: Word, is_in_doubt: Bool) {
  @places[label] = if is_in_doubt { :in_doubt(address) } else { :code(address) }
}

// Starts a block at this address, and returns it for `place_in_data`.
pub fn Labels.start_block(edit self, address: Word) -> BlockNumber {
  @block_starts.push(address)
  BlockNumber(u32(@block_starts.size - 1))
}

pub fn Labels.place_in_data(edit self, label: Str, block: BlockNumber) {
  @places[label] = :data(block)
}

// Ends the last block.
pub fn Labels.end_data(edit self, address: Word) { @data_end = address }

// `used_in` is the section that the label is used as an address in, or none if it's just a value.
pub fn Labels.address(self, label: Str, used_in: Section?) -> Word {
  place = @places.get(label) else fail Mistake { message: "'{label}' isn't defined" }
  match place {
    :in_doubt(_) if used_in != :code => fail in_doubt(label)
    :code(_) if used_in == :data => fail misused(label, names: :code, wanted: :data)
    :data(_) if used_in == :code => fail misused(label, names: :data, wanted: :code)
    :code(address) | :in_doubt(address) => address
    :data(block) => @block_starts[u32(block)]
    :waiting => panic("every label is placed before any is looked up")
  }
}

// Returns the block of data that a label names, which is all the room that a setting has.
pub fn Labels.span(self, label: Str) -> Span {
  start = @address(label, used_in: :data)
  some(:data(block)) = @places.get(label) else panic("only a label on data has a data address")
  end = @block_starts.get(u32(block) + 1) else @data_end
  Span { start, size: end - start }
}

fn misused(label: Str, names: Section, wanted: Section) -> Mistake {
  mismatch = "'{label}' names {names.name}, not {wanted.name}"
  Mistake { message: "{mismatch}; a label names whatever comes after it" }
}

fn in_doubt(label: Str) -> Mistake {
  Mistake {
    message: "'{label}' could mark the end of the data or name code; "
      + "write '{label}: .space 0' for the end of the data, "
      + "or put the label on its instruction's line for code",
  }
}
