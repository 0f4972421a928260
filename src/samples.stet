// An invented source of each type, to show what a house style does.
import ./source { Kind, Source, is_required }

// A source that has every field of its type.
pub fn complete(kind: Kind) -> Source {
  match kind {
    :bill => Source(kind, [
      (:number, "H.R. 1234"),
      (:title, "Rural Water Security Act"),
      (:short_title, "Rural Water Act"),
      (:legislature, "118th Cong."),
      (:session, "1st Sess."),
      (:version, "as introduced"),
      (:year, "2023"),
      (:url, "https://example.org/hr1234"),
    ])
    :hearing => Source(kind, [
      (:title, "Drought in the West: The Federal Response"),
      (:short_title, "Drought"),
      (:committee, "Senate Committee on Energy"),
      (:legislature, "118th Cong."),
      (:number, "S. Hrg. 118-27"),
      (:witness, "Ana Ruiz"),
      (:date, "March 8"),
      (:year, "2023"),
      (:url, "https://example.org/drought"),
    ])
    :report => Source(kind, [
      (:body, "Budget Office"),
      (:authors, "Okafor, Ngozi"),
      (:title, "The Cost of Small Water Systems"),
      (:short_title, "Small Systems"),
      (:number, "R47021"),
      (:year, "2022"),
      (:url, "https://example.org/r47021"),
    ])
    :article => Source(kind, [
      (:authors, "Smith, Jane; Lee, Min"),
      (:title, "Water Rights after the Compact"),
      (:short_title, "Water Rights"),
      (:journal, "Journal of Legislation"),
      (:volume, "61"),
      (:issue, "2"),
      (:page_range, "101–148"),
      (:date, "June 1"),
      (:year, "2021"),
      (:url, "https://example.org/rights"),
    ])
  }
}

// The same source with every optional field omitted.
pub fn minimal(kind: Kind) -> Source {
  var sample = complete(kind)
  for field in kind.fields() {
    if not is_required(kind, field) { sample.set(field, "") }
  }

  sample
}
