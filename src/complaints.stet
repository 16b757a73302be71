// What a complaint is made of, wherever it's handled.

// Complaints are numbered from 1, in the order that they're accepted.
pub type Id = Int where it >= 1

// The ids that a command covers, including both ends.
pub data Range { from: Int, to: Int }

// Whether `shelve` takes all of a source's unparsed complaints, or only those that are set aside.
pub type Scope = all | aside

// A source's name is one word of a request, and is safe to print.
pub type SourceName = Text where is_source_name(it), "needs 1 to 255 letters, digits or . _ - + @"

fn is_source_name(name: Str) -> Bool {
  1 <= name.size <= 255
    and name.bytes.all(b => b.is_letter() or b.is_digit() or b is '.' | '_' | '-' | '+' | '@')
}

// Names are usually domains or addresses, so a change of case doesn't make a new source.
pub fn source_name(label: Str) -> SourceName? { SourceName.of(label.lower_ascii()) }

pub const max_mail_bytes = 16 << 20

pub type MailSize = Int where 0 <= it <= max_mail_bytes
