// How wide letters really are. These are the advances in Liberation Sans Bold, which has the widths
// of Arial and Helvetica, in hundredths of the font's size and rounded up.
const widths: List<(Int, Text)> = [
  (28, "./I\\ijl|ÌÍÎÏìíîïΙιł’·"),
  (34, "!()-;[]`ft"),
  (50, "*rzгзтžεζξτ"),
  (56, "#$0123456789J_aceksvxyàáâãäåçèéêëýÿγθκλνςаексухэš–"),
  (62, "?+=^~FLTZbdghnopqußðñòóôõöøùúûüþΓΖΣΤαβδημορυχГКТбвийнопрцчьяŁŽ"),
  (67, "EPSVXYÈÉÊËÝÞΕΛΞΡΥΧЕЗРУХдлŠ"),
  (73, "&ABCDHKNRUÀÁÂÃÄÅÇÐÑÙÚÛÜΑΒΔΗΚΝΠσφАБВДИЙЛНПСЧЬЭЯжъ"),
  (78, "GOQwÒÓÔÕÖØΘΟπψОЦм"),
  (84, "MΜΦΨΩМш"),
  (89, "%mæωФЪфщыю"),
  (95, "WœЖ"),
  (100, "@ÆŒ—Ы"),
  (104, "ШЩЮ"),
  (112, "№"),
]

pub fn letters() -> List<Char> { widths.flat_map(((_, group)) => group.char_list()) }

// Returns how wide bold text is, in pixels. Plain text is narrower.
pub fn of(text: Str, font_size: F64) -> F64 {
  hundredths = text.char_list().sum(letter => {
    if letter is ' ' | ',' | ':' { return 34 }
    (width, _) = widths.first_where(((_, group)) => group.contains("{letter}"))
      else panic("{letter} wasn't measured")
    width
  })

  F64(hundredths) / 100.0 * font_size
}
