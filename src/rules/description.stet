// Which gowns are accepted.

part of rules

pub spec fn is_well_described(gown: Gown) -> Bool {
  gown.chart.size > 0
    and (every j in 0..gown.chart.size {
      every i in 0..j { not is_same_name(gown.chart[i].name, gown.chart[j].name) }
    })
    and (every j in 0..gown.cuts.size {
      every i in 0..j { not is_same_name(gown.cuts[i].name, gown.cuts[j].name) }
    })
    and (every j in 0..gown.seams.size {
      every i in 0..j { not is_same_name(gown.seams[i].name, gown.seams[j].name) }
    })
    and (every j in 0..gown.lace.size {
      every i in 0..j { not is_same_name(gown.lace[i].name, gown.lace[j].name) }
    })
    and every piece in gown.lace {
      every place in piece.covers { is_on_gown(gown.seams, place) }
    }
}

// The names differ at most in the capitals A to Z, and in spaces at either end.
pub spec fn is_same_name(a: Str, b: Str) -> Bool {
  a.trim_chars(" ").bytes.equals_no_case_ascii(b.trim_chars(" "))
}

// Lace may name the bust, waist or hip on any seam, but the length only on one that has it.
spec fn is_on_gown(seams: [Seam], place: Place) -> Bool {
  any seam in seams {
    seam.name == place.seam and (place.level != :length or seam.length is not none)
  }
}

// Lace that names a seam at the length lies over any alteration to that seam.
pub spec fn loses_no_lace(gown: Gown) -> Bool {
  every piece in gown.lace {
    every place in piece.covers {
      every alteration: Alteration {
        if place.level == :length and gown.seams.get(alteration.seam)?.name == place.seam {
          lies_beneath(gown.seams, alteration, piece)
        }
      }
    }
  }
}
