// A command's message is the last line of its standard error that isn't blank, trimmed and then
// cut. A command may write any amount, so only what could be part of the message is kept.

const longest_message = 200

// Each line is kept without its leading spaces, up to the cut. If it goes on with anything but
// spaces, it has one such byte more, so that spaces just before the cut aren't trimmed.
pub type LastLine { previous: List<u8> = [], current: List<u8> = [] }
  claim @previous.size <= longest_message + 1 and @current.size <= longest_message + 1

pub fn LastLine.new() -> LastLine { LastLine {} }

// Takes the next piece of the stream, which may end anywhere.
pub fn LastLine.add(edit self, bytes: [u8]) {
  for byte in bytes {
    if byte == '\n' {
      if not @current.is_empty() { swap(edit @previous, edit @current) }
      @current.clear()
    } else if @current.size <= longest_message {
      if not byte.is_space() or 0 < @current.size < longest_message { @current.push(byte) }
    }
  }
}

// It's empty if every line was blank.
pub fn LastLine.message(self) -> List<u8> {
  claim result.size <= 200

  line = if @current.is_empty() { @previous.trim_end() } else { @current.trim_end() }
  if line.size > longest_message { line[..longest_message].trim_partial_char() } else { line }
}

// The part of a message that tells one bug from another.
pub fn label(message: [u8]) -> [u8] {
  claim result.is_prefix_of(message) and every byte in result { byte is not ':' | '0'..='9' }
  claim result == message or message[result.size] is ':' | '0'..='9'

  message[..message.find_where(byte => byte == ':' or byte.is_digit()) else message.size]
}
