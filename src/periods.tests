test last_period {
  `{pages}?`               => :missing
  `{pages}, see...`        => :ellipsis
  `"{title}."`             => :on_its_own
  `<{pages} Anm.>.`        => :on_its_own
  `{pages}, *supra*.`      => :after_plain_word
  `({pages}, supra.)`      => :after_plain_word
  `{pages} *et seq.*`      => :of_abbreviation
  `{pages}, Congress.gov.` => :of_abbreviation
  `({year} ed.)`           => :of_bracketed_abbreviation
}
