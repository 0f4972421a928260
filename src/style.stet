// The house style: a pattern for each way of citing each type of source, and a wording for each
// signal.
import ./pattern { Pattern, Placeholder, is_in_items }
import ./pattern_reader
import ./signal { Signal }
import ./source { Kind }

// The ways of writing a source out. A repeated citation isn't one, since it doesn't name its
// source.
pub table Form | label: Str {
  full         | "Full"
  short        | "Short"
  bibliography | "Bibliography"
}

pub type Slot = named(Kind, Form) | repeated | signal(Signal)

pub const slots: List<Slot> = Kind.all.flat_map(
  kind => Form.all.map(form => Slot.named(kind, form))
)
  + [:repeated]
  + Signal.all.map(which => Slot.signal(which))

// The slot's name in a memo's file.
pub fn Slot.key(self) -> Text {
  match self {
    :named(kind, form) => "{kind.name}.{form.name}"
    :repeated => "repeated"
    :signal(which) => "signal.{which.name}"
  }
}

pub fn Slot.label(self) -> Text {
  match self {
    :named(kind, form) => "{kind.label}, {form.name}"
    :repeated => "Any source, repeated"
    :signal(which) => "Signal “{which.standard_wording}”"
  }
}

pub table standard_text(slot: Slot) -> Str {
  :named(:bill, :full)            => `{title}, {number}, {legislature}, {session} ({version}, {year}), {pages}, {url}.`
  :named(:bill, :short)           => `{short_title}, {number}, {pages}.`
  :named(:bill, :bibliography)    => `{title}. {number}, {legislature}, {session} ({version}, {year}). {url}.`
  :named(:hearing, :full)         => `*{title}: Hearing before the {committee}*, {legislature}, {number} ({date}, {year}), {pages} (statement of {witness}), {url}.`
  :named(:hearing, :short)        => `*{short_title}* (hearing), {pages}.`
  :named(:hearing, :bibliography) => `{committee}. *{title}*. Hearing, {legislature}, {number}, {date}, {year}. Statement of {witness}. {url}.`
  :named(:report, :full)          => `{authors}, {body}, *{title}*, {number} ({year}), {pages}, {url}.`
  :named(:report, :short)         => `{surnames}, {body}, *{short_title}*, {pages}.`
  :named(:report, :bibliography)  => `{authors_inverted}. {body}. *{title}*. {number}. {year}. {url}.`
  :named(:article, :full)         => `{authors}, "{title}," *{journal}* {volume}, no. {issue} ({date}, {year}): {pages}, {url}.`
  :named(:article, :short)        => `{surnames}, "{short_title}," {pages}.`
  :named(:article, :bibliography) => `{authors_inverted}. "{title}." *{journal}* {volume}, no. {issue} ({date}, {year}): {page_range}. {url}.`
  :repeated                       => `Ibid., {pages}.`
  :signal(which)                  => which.standard_wording
}

fn Slot.is_for_notes(self) -> Bool { self is :named(_, :full | :short) | :repeated }

pub fn Slot.placeholders(self) -> List<Placeholder> {
  var allowed = List<Placeholder>()
  if self is :named(kind, _) {
    for field in kind.fields() {
      allowed.push(:field(field))
      if field is :authors { allowed.append([:authors_inverted, :surnames]) }
    }
  }

  if @is_for_notes() { allowed.push(:pages) }
  allowed
}

pub data BadPattern { message: Text }

// A note's pattern shows the pages, unless it's the blank one of a house that doesn't use "Ibid.".
pub spec fn keeps_pages(slot: Slot, parsed: Pattern) -> Bool {
  slot is :named(_, :bibliography) | :signal(_)
    or is_in_items(parsed.items, :pages)
    or (slot is :repeated and parsed.items.is_empty())
}

// `unended` is the pattern for a citation that a remark or another citation follows. If the pattern
// `ends_in_period`, one is put after a remark that ends its footnote.
type Rule { text: Text, pattern: Pattern, unended: Pattern, ends_in_period: Bool }

spec fn Rule.keeps_pages(self, slot: Slot) -> Bool {
  keeps_pages(slot, @pattern)
    and keeps_pages(slot, @unended)
    and (slot is not :repeated or @unended.items.is_empty() == @pattern.items.is_empty())
}

fn Rule.new(slot: Slot, text: Str) -> Rule {
  claim if succeeds { result.keeps_pages(slot) }

  Rule {
    text,
    pattern: read_pattern(slot, text, is_unended: false),
    unended: read_pattern(slot, text, is_unended: true),
    ends_in_period: pattern_reader.ends_in_period(text),
  }
}

fn read_pattern(slot: Slot, text: Str, is_unended: Bool) -> Pattern {
  claim if succeeds { keeps_pages(slot, result) }
  claim if succeeds and slot is :repeated { result.items.is_empty() == text.is_blank() }

  if slot is :signal(_) {
    wording = signal.parse(text)
    if wording.items.is_empty() {
      fail BadPattern { message: "A signal's wording can't be blank." }
    }

    return wording
  }

  // A house that doesn't use "Ibid." leaves that pattern blank.
  if slot is :repeated and text.is_blank() { return Pattern { items: [], ending: "" } }

  allowed = slot.placeholders()
  parsed = {
    if is_unended {
      pattern_reader.parse_unended(text, allowed)
    } else {
      pattern_reader.parse(text, allowed)
    }
  } catch mistake {
    fail BadPattern { message: mistake.message() }
  }

  if slot is :named(_, _) and not allowed.any(each => each != :pages and parsed.mentions(each)) {
    fail BadPattern { message: "The pattern needs at least one of the source's fields." }
  }

  if slot.is_for_notes() and not parsed.mentions(:pages) {
    fail BadPattern { message: `The pattern needs {pages}, or the pages cited would be lost.` }
  }

  parsed
}

pub type Style { rules: Map<Slot, Rule> }
  claim every slot, rule in @rules { rule.keeps_pages(slot) }

pub fn Style.standard() -> Style {
  var style = Style { rules: Map() }
  for slot in slots { style.reset(slot) }
  style
}

pub fn Style.reset(edit self, slot: Slot) {
  @set(slot, standard_text(slot)) catch _ { panic("the standard patterns are valid") }
}

pub fn Style.set(edit self, slot: Slot, text: Str) { @rules[slot] = Rule(slot, text) }

pub fn Style.text_of(self, slot: Slot) -> Str { @rule(slot).text }

pub fn Style.pattern_of(self, slot: Slot, is_unended: Bool = false) -> read Pattern {
  claim keeps_pages(slot, result)

  if is_unended { @rule(slot).unended } else { @rule(slot).pattern }
}

pub fn Style.ends_in_period(self, slot: Slot) -> Bool { @rule(slot).ends_in_period }

fn Style.rule(self, slot: Slot) -> read Rule {
  @rules.get(slot) else panic("every slot has a rule")
}
