// Which bills are versions of one bill, which come from different sessions, and what tells them
// apart.
import unicode
import ./reading { reading }
import ./source { Field, Source }

// The fields that can tell two bills apart, in the order that they're tried. A bill's number is
// reused by each legislature, and sometimes by each session, so the version alone would make two
// different bills look like one.
pub const details: List<Field> = [:number, :legislature, :session, :version, :year, :title]

// Bills that agree in these can be confused even when their citations differ. "H.R. 1" and "Water
// Act, H.R. 1" don't say which version each is.
pub const likeness_fields: List<Field> = [:number]

// Two bills with one number, from one legislature, whose versions don't read alike.
pub spec fn are_versions(one: Source, other: Source) -> Bool {
  one.kind is :bill
    and other.kind is :bill
    and key_for_versions(one) == key_for_versions(other)
    and reading(one.get(:version)) != reading(other.get(:version))
}

// Says of each source whether it's a bill that's here in another version too.
pub fn find_versions(sources: [Source]) -> List<Bool> {
  claim result.size == sources.size
  claim every index, source in sources {
    result[index] == sources.any(other => are_versions(source, other))
  }

  by_key = sources.group_by(source => key_for_versions(source))
  sources.map(source => {
    source.kind is :bill and by_key[key_for_versions(source)].any(other => {
      other.kind is :bill and reading(other.get(:version)) != reading(source.get(:version))
    })
  })
}

// What a bill's versions have in common. Legislatures that have no number all count as one here.
fn key_for_versions(bill: Source) -> (Text, Text) {
  (reading(bill.get(:number)), legislature_number(bill))
}

// Two bills with one number, from one legislature, whose sessions are given and don't read alike.
pub spec fn are_from_two_sessions(one: Source, other: Source) -> Bool {
  one.kind is :bill
    and other.kind is :bill
    and key_for_sessions(one) == key_for_sessions(other)
    and one.has(:session)
    and other.has(:session)
    and reading(one.get(:session)) != reading(other.get(:session))
}

// Says of each source whether it's a bill whose number is here from another session too.
pub fn find_sessions(sources: [Source]) -> List<Bool> {
  claim result.size == sources.size
  claim every index, source in sources {
    result[index] == sources.any(other => are_from_two_sessions(source, other))
  }

  by_key = sources.group_by(source => key_for_sessions(source))
  sources.map(source => {
    source.kind is :bill
      and source.has(:session)
      and by_key[key_for_sessions(source)].any(other => {
        other.kind is :bill
          and other.has(:session)
          and reading(other.get(:session)) != reading(source.get(:session))
      })
  })
}

// What bills have in common when a legislature reuses a number. Here a legislature that has no
// number of its own is known by its name.
fn key_for_sessions(bill: Source) -> (Text, Text) {
  number = legislature_number(bill)
  legislature = if number.is_empty() { reading(bill.get(:legislature)) } else { number }
  (reading(bill.get(:number)), legislature)
}

// The first number in figures, or "" if there's none. "118th Cong." may also be typed as "118th
// Congress (2023-2024)".
fn legislature_number(bill: Source) -> Text {
  (_, from_number) = unicode.split_prefix_where(bill.get(:legislature), char => not char.is_digit())
  unicode.split_prefix_where(from_number, char => char.is_digit()).0
}
