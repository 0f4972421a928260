// Writes one source in the house style.
import ./alphabet
import ./author_names
import ./layout { Values, has_clean_values, is_clean_pattern }
import ./letter_case
import ./pattern { Group, Item, Pattern, Placeholder, is_in_items, is_unquoted_in_items }
import ./proofreading { is_clean }
import ./signal { Signal }
import ./source { Field, Source, no_date }
import ./style { Form, Slot, Style }
import ./titles
import ./typeset { Line }

// What a source's citations have to show, to be told from a similar source's. Every form shows it,
// so a reader can match a short citation to the full one.
pub data Distinction {
  details: List<Field> = [],
  // The letter after the year, from 1 for 2020a, or 0 for none.
  letter: Size = 0,
}

// Each of these narrows down the one before.
const widest_first: List<Field> = [:legislature, :session, :version]

// A new detail goes last, or else ahead of the first that narrows it down.
pub fn Distinction.add(edit self, detail: Field) {
  claim every field: Field {
    @details.has(field) == (field == detail or (old @details).has(field))
  }

  if @details.has(detail) { return }
  narrower = widest_first[widest_first.find(detail) else widest_first.size..]
  @details.insert(@details.find_where(shown => narrower.has(shown)) else @details.size, detail)
}

// The fields that name a source, in each way that a pattern can ask for them.
const names: List<Placeholder> = [
  :field(:authors),
  :surnames,
  :authors_inverted,
  :field(:body),
  :field(:committee),
  :field(:witness),
  :field(:title),
  :field(:short_title),
  :field(:number),
]

spec fn is_reworded(field: Field) -> Bool { field is :authors | :short_title | :year }

// `pages` is empty for a citation of the whole source. A citation `is_unended` if its remark or
// another citation comes next, and then it lacks the period that ends its pattern.
pub fn write(
  style: Style,
  source: Source,
  form: Form,
  pages: Str,
  distinction: Distinction = Distinction {},
  is_unended: Bool = false,
) -> Line {
  spec chosen = style.pattern_of(:named(source.kind, form), is_unended)
  claim form is :bibliography or result.prints(pages)

  // A field is printed if the pattern asks for it, or if it tells sources apart.
  claim every field in source.kind.fields() {
    if not is_reworded(field)
        and (is_in_items(chosen.items, :field(field)) or distinction.details.has(field)) {
      result.prints(source.get(field))
    }
  }

  // It's just as it was entered, unless the pattern puts it in double quotes.
  claim every field in source.kind.fields() {
    if not is_reworded(field) and is_unquoted_in_items(chosen.items, :field(field)) {
      result.prints_exactly(source.get(field))
    }
  }

  // If the pattern asks for a name, the source is named: by one that's asked for, or else by a
  // bill's number or another source's short title.
  claim if names.any(name => is_in_items(chosen.items, name)) {
    any name, value in values_of(source, distinction) {
      result.prints(value)
        and (name == :field(if source.kind is :bill { :number } else { :short_title })
          or (value != "" and names.has(name) and is_in_items(chosen.items, name)))
    }
  }

  // Neither an omitted field nor an added one leaves stray punctuation.
  claim if is_clean_pattern(chosen)
      and has_clean_values(values_of(source, distinction))
      and (pages == "" or is_clean(pages)) {
    result.is_clean_or_empty()
  }

  var values = values_of(source, distinction)
  house = style.pattern_of(:named(source.kind, form), is_unended)
  pattern = fitted_pattern(house, source, values, distinction)
  values[:pages] = pages
  typeset.render(pattern, values)
}

// Returns the text that the source's bibliography entry is sorted by.
pub fn filing_key(style: Style, source: Source, distinction: Distinction) -> Text {
  var values = values_of(source, distinction)
  house = style.pattern_of(:named(source.kind, :bibliography))
  pattern = fitted_pattern(house, source, values, distinction)
  opening = layout.piece_with_first_word(pattern.items, values)

  // A title that opens the entry loses its article below, and "The A Team" mustn't lose two.
  for title in [Placeholder.field(:title), :field(:short_title)] {
    if opening != :placeholder(title) {
      values[title] = alphabet.without_opening_article(values[title])
    }
  }

  opens_with_bill_number = source.kind is :bill and opening == :placeholder(:field(:number))
  alphabet.key(typeset.render(pattern, values).plain(), keeps_article: opens_with_bill_number)
}

// Whether this form gives the source's short title, and doesn't give its title too.
pub fn relies_on_short_title(style: Style, source: Source, form: Form) -> Bool {
  house = style.pattern_of(:named(source.kind, form))
  pattern = fitted_pattern(house, source, values_of(source, Distinction {}), Distinction {})
  pattern.mentions(:field(:short_title)) and not pattern.mentions(:field(:title))
}

// The one that was typed, or else one that's made from the title.
pub fn short_title(source: Source) -> Text {
  if source.has(:short_title) {
    source.get(:short_title)
  } else {
    titles.shorten(source.get(:title))
  }
}

// The house's pattern, with whatever it lacks to name this source and to tell it apart.
fn fitted_pattern(
  take pattern: Pattern,
  source: Source,
  values: Values,
  distinction: Distinction,
) -> Pattern {
  if lacks_name(pattern, values) { add_name(edit pattern, source) }
  add_details(edit pattern, distinction.details)
  pattern
}

// Whether the source omits every name that the pattern asks for. If it asks for none, any of its
// fields will do.
fn lacks_name(pattern: Pattern, values: Values) -> Bool {
  asks_for_name = names.any(name => pattern.mentions(name))
  not values.any((placeholder, value) => {
    value != "" and pattern.mentions(placeholder) and (names.has(placeholder) or not asks_for_name)
  })
}

// Whether the house style has a word such as "Ibid.", which stands even when no pages follow it.
pub fn can_repeat(style: Style) -> Bool {
  claim if result { not style.pattern_of(:repeated).items.is_empty() }
  claim if result {
    not style.pattern_of(:repeated, is_unended: true).items.is_empty()
  }

  not write_repeated(style, "").spans.is_empty()
}

pub fn write_repeated(
  style: Style,
  pages: Str,
  is_unended: Bool = false,
  has_signal: Bool = false,
) -> Line {
  claim if style.pattern_of(:repeated, is_unended).items.is_empty() {
    result.spans.is_empty()
  } else {
    result.prints(pages)
  }

  claim if is_clean_pattern(repeated_pattern(style, is_unended, has_signal))
      and (pages == "" or is_clean(pages)) {
    result.is_clean_or_empty()
  }

  typeset.render(repeated_pattern(style, is_unended, has_signal), Map.of_pairs([(:pages, pages)]))
}

fn repeated_pattern(style: Style, is_unended: Bool, has_signal: Bool) -> Pattern {
  var pattern = copy style.pattern_of(:repeated, is_unended)
  if has_signal { letter_case.set_first_letter(edit pattern, :lower) }
  pattern
}

pub fn write_signal(style: Style, signal: Signal, opens_footnote: Bool) -> Line {
  var pattern = copy style.pattern_of(:signal(signal))
  if opens_footnote { letter_case.set_first_letter(edit pattern, :capital) }
  typeset.render(pattern, Map())
}

// `line` is from the slot's pattern, and is unended if there's a remark. `is_followed` says
// whether another citation comes after the remark.
pub fn with_remark(
  style: Style,
  slot: Slot,
  take line: Line,
  remark: Str,
  is_followed: Bool,
) -> Line {
  // A blank remark leaves nothing. Any other is printed once, after all the rest, and upright.
  claim if remark == "" { result == line }
  claim if remark != "" {
    period = if style.ends_in_period(slot) and not is_followed { "." } else { "" }
    result.plain().bytes
      == line.plain().bytes + " (".bytes + remark.bytes + ")".bytes + period.bytes
  }

  claim result.starts_with(line)
  claim every at in line.spans.size..result.spans.size { not result.spans[at].is_italic }

  // A remark adds no stray punctuation, unless some was typed into it.
  claim if line.is_clean() and (remark == "" or is_clean(remark)) { result.is_clean() }

  if remark.is_empty() { return line }
  stop = if not is_followed and style.ends_in_period(slot) { "." } else { "" }
  proof proofreading.encloses_cleanly(typeset.text_of(line.spans), remark, stop)
  line.add_upright(" ({remark}){stop}")
  line
}

fn values_of(source: Source, distinction: Distinction) -> Values {
  claim every field in source.kind.fields() {
    is_reworded(field) or result.get(:field(field)) == source.get(field)
  }

  claim result.has(:field(:short_title)) and not result.has(:pages)
  claim if distinction.details.has(:title) {
    result.get(:field(:short_title)) == source.get(:title)
  }

  var values: Values = Map()
  for field in source.kind.fields() { values[:field(field)] = source.get(field) }

  authors = source.get(:authors)
  full_names = author_names.full_names(authors)
  values[:surnames] = if distinction.details.has(:authors) {
    full_names
  } else {
    author_names.surnames(authors)
  }

  values[:field(:authors)] = full_names
  values[:authors_inverted] = author_names.inverted_names(authors)
  values[:field(:year)] = lettered(source.get(:year), distinction.letter)
  values[:field(:short_title)] = if distinction.details.has(:title) {
    source.get(:title)
  } else {
    short_title(source)
  }

  values
}

// The letters go from a to z, and then on from aa.
fn lettered(year: Str, letter: Size) -> Text {
  var suffix = "", rest = letter
  while rest > 0 {
    suffix.insert(0, "{Char(u8('a' + (rest - 1) % 26))}")
    rest = (rest - 1) / 26
  }

  if year == no_date and letter > 0 { "{year}-{suffix}" } else { "{year}{suffix}" }
}

spec fn keeps_pieces(before: Pattern, after: Pattern) -> Bool {
  every item in before.items {
    any kept in after.items { kept.piece == item.piece }
  }
}

// Puts the source's number or its short title in front.
fn add_name(edit pattern: Pattern, source: Source) {
  claim keeps_pieces(old pattern, pattern)
  claim if is_clean_pattern(old pattern) { is_clean_pattern(pattern) }
  claim is_in_items(
    pattern.items,
    :field(if source.kind is :bill { :number } else { :short_title }),
  )

  name: Field = if source.kind is :bill { :number } else { :short_title }
  if edit pattern.items.first() is some(first) { first.separator = ", " }
  pattern.items.insert(0, Item { separator: "", piece: :placeholder(:field(name)) })
}

// Puts the details that the pattern doesn't show in parentheses, ahead of the pages and the URL.
fn add_details(edit pattern: Pattern, details: [Field]) {
  claim keeps_pieces(old pattern, pattern)
  claim if is_clean_pattern(old pattern) { is_clean_pattern(pattern) }
  claim every field in details {
    is_reworded(field)
      or is_in_items(pattern.items, :field(field))
      or (field is :title and is_in_items(pattern.items, :field(:short_title)))
  }

  items = details.filter(field => not shows(pattern, field)).flat_map(field => detail_items(field))
  if items.is_empty() { return }
  prove layout.has_clean_parts(items)
  prove every field in details { shows(pattern, field) or is_in_items(items, :field(field)) }

  locator = pattern.items.find_where(item => item.mentions(:pages) or item.mentions(:field(:url)))
  at = if locator is some(index) and index > 0 { index } else { pattern.items.size }
  pattern.items.insert(at, Item {
    separator: " ",
    piece: :group(Group { marks: :parentheses, items }),
  })
}

// A short title and surnames count, since they're written out in full when they're a detail.
fn shows(pattern: Pattern, detail: Field) -> Bool {
  pattern.mentions(:field(detail))
    or (detail is :title and pattern.mentions(:field(:short_title)))
    or (detail is :authors and (pattern.mentions(:surnames) or pattern.mentions(:authors_inverted)))
}

table detail_label(field: Field) -> Str {
  :volume     => "vol."
  :issue      => "no."
  :page_range => "pp."
  :witness    => "statement of"
  else        => ""
}

fn detail_items(field: Field) -> List<Item> {
  claim layout.has_clean_parts(result) and is_in_items(result, :field(field))

  [
    Item { separator: ", ", piece: :words(detail_label(field)) },
    Item { separator: " ", piece: :placeholder(:field(field)) },
  ]
}
