// How wide characters are in Helvetica, and in Arial, which matches it. Widths are in thousandths
// of the font's size. Greek and Cyrillic letters are rounded up to a Latin one's.
import unicode

pub type Weight = regular | bold

const regular = by_character([
  (191, "'"),
  (222, "ijl‘’ίιϊ"),
  (260, "|"),
  (278, " !,./:;I[\\]ftΙ"),
  (333, "()-`r"),
  (334, "\{}"),
  (355, "\""),
  (389, "*г"),
  (469, "^έεζξτзкт"),
  (500, "Jcksvxyzγκλνςсух"),
  (556, "#$0123456789?L_abdeghnopqu£¥€–ΓήΰηθουχϋόύГавенопрчьэя"),
  (584, "+<=>~×άαβδμρКбдийлц"),
  (611, "FTZΖΤЗТ"),
  (667, "&ABEKPSVXYΑΒΕΚΞΡΣΥΧσφАБВЕЛРУХЧЬъ"),
  (722, "CDHNRUwΔΗΛΝΠπψДИЙНПСЭЯжмы"),
  (778, "GOQΘΟΩОФЦю"),
  (833, "MmΜΦωώМЪфшщ"),
  (889, "%ΨЫ"),
  (944, "WЖШЩ"),
  (1000, "…→"),
  (1015, "@Ю"),
])

const bold = by_character([
  (238, "'"),
  (278, " ,./I\\ijl‘’Ιίιϊ"),
  (280, "|"),
  (333, "!()-:;[]`ft"),
  (389, "*r\{}"),
  (474, "\"έζξτг"),
  (500, "zεзкт"),
  (556, "#$0123456789J_aceksvxy£¥€–γθλνςаесухэ"),
  (584, "+<=>^~×ΰκυχϋύГчя"),
  (611, "?FLTZbdghnopquΓΖΣΤήβδηοόКТнопр"),
  (667, "EPSVXYΕΛΞΡΥΧάαμρЕЗРУХбвдийлць"),
  (722, "&ABCDHKNRUΑΒΔΗΚΝΠσφАБВДИЙЛНПСЧЬЭЯж"),
  (778, "GOQwΘΟπψОЦмъ"),
  (833, "MΜΦΨΩМш"),
  (889, "%mωώФЪфщыю"),
  (944, "WЖ"),
  (975, "@"),
  (1000, "…→Ы"),
])

fn by_character(rows: [(Int, Str)]) -> Map<Text, Int> {
  var widths = Map<Text, Int>()
  for (width, characters) in rows {
    for character in unicode.graphemes(characters) { widths[character] = width }
  }

  widths
}

// Any other character is given room for the widest letter, or for an emoji if it takes two columns.
pub fn width(character: Str, weight: Weight) -> Int {
  listed = if weight is :bold { bold.get(character) } else { regular.get(character) }
  listed else max(1120, 650 * unicode.display_width(character))
}
