// The types of document that can be cited, and the details that each one asks for.
import unicode

pub table Field | label: Str      | hint: Str {
  authors       | "Authors"       | "Last, First; Last, First"
  body          | "Issued by"     | "e.g. Congressional Budget Office"
  title         | "Title"         | "in full, with any subtitle"
  short_title   | "Short title"   | "made from the title if left blank"
  number        | "Number"        | "e.g. H.R. 1234, S. Hrg. 118-27, R47021"
  version       | "Version"       | "e.g. as introduced, as reported, enrolled"
  committee     | "Committee"     | "e.g. Senate Committee on Finance"
  legislature   | "Legislature"   | "e.g. 118th Cong."
  session       | "Session"       | "e.g. 1st Sess."
  witness       | "Witness"       | "whose statement is cited"
  journal       | "Journal"       | "or newspaper"
  volume        | "Volume"        | "e.g. 61"
  issue         | "Issue"         | "e.g. 2"
  page_range    | "Page range"    | "e.g. 101–148"
  date          | "Month and day" | "e.g. March 8"
  year          | "Year"          | "e.g. 2023, or n.d. for no date"
  url           | "URL"           | "https://…"
}

pub table Kind | label: Str {
  bill         | "Bill"
  hearing      | "Hearing"
  report       | "Report"
  article      | "Article"
}

// The fields of this type, in the order that its form asks for them.
pub fn Kind.fields(self) -> List<Field> {
  match self {
    :bill => [:number, :title, :short_title, :legislature, :session, :version, :year, :url]
    :hearing => [
      :title,
      :short_title,
      :committee,
      :legislature,
      :number,
      :witness,
      :date,
      :year,
      :url,
    ]
    :report => [:body, :authors, :title, :short_title, :number, :year, :url]
    :article => [
      :authors,
      :title,
      :short_title,
      :journal,
      :volume,
      :issue,
      :page_range,
      :date,
      :year,
      :url,
    ]
  }
}

pub table is_required(kind: Kind, field: Field) -> Bool {
  _        | :year                               => true
  :bill    | :number or :legislature or :version => true
  :hearing | :title or :committee                => true
  :report  | :title or :body                     => true
  :article | :title or :journal                  => true
  _        | _                                   => false
}

pub const no_date = "n.d."

// An omitted field has no entry in `values`.
pub type Source { pub readonly kind: Kind, values: Map<Field, Text> }

pub fn Source.new(kind: Kind, details: [(Field, Str)]) -> Source {
  var source = Source { kind, values: Map() }
  for (field, typed) in details { source.set(field, typed) }
  source
}

// Returns "" for a field that was omitted.
pub fn Source.get(self, field: Field) -> Str { @values.get(field) else "" }

pub fn Source.has(self, field: Field) -> Bool { @values.has(field) }

pub fn Source.set(edit self, field: Field, typed: Str) {
  // A field holds what was typed for it, and for no other.
  claim @get(field) == tidy(typed) and @has(field) == (tidy(typed) != "")
  claim every other: Field {
    other == field
      or (@get(other) == (old self).get(other) and @has(other) == (old self).has(other))
  }

  value = tidy(typed)
  if value.is_empty() { _ = @values.swap_remove(field) } else { @values[field] = value }
}

// Puts typed or pasted text on one line with single spaces. It drops invisible characters, and the
// commas, colons and semicolons at either end, which would double up with the house style's own.
pub fn tidy(typed: Str) -> Text {
  var visible = ""
  for char in typed.chars {
    if unicode.is_default_ignorable(char) and not is_joiner(char) { continue }
    visible.push_char(if char.is_unsafe_to_print() { ' ' } else { char })
  }

  line = unicode.words(visible).join(" ")
  unicode.trim_where(line, char => char is ' ' | ',' | ';' | ':' or is_joiner(char))
}

// These two are invisible, but they're part of the spelling in Persian and in Indic scripts.
fn is_joiner(char: Char) -> Bool { char is '\u{200c}' | '\u{200d}' }

pub type Problem = missing(Field) | bad_year

pub fn Problem.field(self) -> Field {
  match self {
    :missing(field) => field
    :bad_year => :year
  }
}

pub fn Problem.message(self) -> Text {
  match self {
    :missing(field) => "“{field.label}” is required."
    :bad_year => "The year needs four digits, or {no_date} for no date."
  }
}

// A complete source has each field that its type requires, and a year of four digits or "n.d.".
pub spec fn is_complete(source: Source) -> Bool {
  year = source.get(:year)
  (every field: Field { source.has(field) or not is_required(source.kind, field) })
    and (year == "n.d." or (year.size == 4 and every byte in year.bytes { '0' <= byte <= '9' }))
}

// Returns the first reason why this source can't be cited yet.
pub fn Source.problem(self) -> Problem? {
  claim (result is none) == is_complete(self)

  for field in @kind.fields() {
    if is_required(@kind, field) and not @has(field) { return :missing(field) }
  }

  year = @get(:year)
  is_year = year.size == 4 and year.bytes.all(byte => byte.is_digit())
  if is_year or year == no_date { none } else { :bad_year }
}

// Whether the two differ in their type or in any detail, by more than case. A short title is only
// the researcher's name for a document, so it doesn't count.
pub spec fn are_different(one: Source, other: Source) -> Bool {
  one.kind != other.kind or any field: Field {
    field != :short_title and unicode.name_key(one.get(field)) != unicode.name_key(other.get(field))
  }
}

// Whether the two are one document that was entered twice.
pub fn Source.is_same_document(self, other: Source) -> Bool {
  claim result == not are_different(self, other)

  // Different versions of a bill are different sources.
  claim if result {
    unicode.name_key(@get(:version)) == unicode.name_key(other.get(:version))
  }

  @kind == other.kind and Field.all.all(field => {
    field == :short_title or unicode.name_key(@get(field)) == unicode.name_key(other.get(field))
  })
}
