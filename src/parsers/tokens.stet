// What all the parsers share.
import scan { Scanner }

pub const digits = ascii_set("0123456789")
pub const lower_case = ascii_set_where(c => c is 'a'..='z')
pub const upper_case = ascii_set_where(c => c is 'A'..='Z')

// Reads items to the end of the part. Commas between them are optional.
pub fn read_list<T>(
  edit scanner: Scanner,
  read_item: fn(edit Scanner) -> T fails scan.ParseError,
) -> List<T> {
  var items = List<T>()
  loop {
    items.push(read_item(edit scanner))
    if not scanner.eat_token(",") and scanner.skip_to_token() is none { return items }
  }
}

pub fn next_offset(edit scanner: Scanner) -> Size {
  _ = scanner.skip_to_token()
  scanner.offset()
}
