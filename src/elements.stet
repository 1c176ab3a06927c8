// The table of elements, and their masses.

// A mass in daltons. It's exact, so that a comparison never depends on how a float was rounded.
pub type Mass = Decimal(9)

pub const electron_mass: Mass = 0.000548580

// Each mass is that of the element's most abundant isotope. Deuterium has a symbol of its own, for
// labeled standards. The rows are in the order of their symbols, which Hill notation relies on.
pub table Element | symbol: Str | mass: Mass {
  silver          | "Ag"        | 106.905091600
  aluminum        | "Al"        | 26.981538530
  argon           | "Ar"        | 39.962383124
  arsenic         | "As"        | 74.921594570
  gold            | "Au"        | 196.966568790
  boron           | "B"         | 11.009305360
  barium          | "Ba"        | 137.905247000
  beryllium       | "Be"        | 9.012183065
  bismuth         | "Bi"        | 208.980399100
  bromine         | "Br"        | 78.918337600
  carbon          | "C"         | 12.000000000
  calcium         | "Ca"        | 39.962590863
  cadmium         | "Cd"        | 113.903365090
  cerium          | "Ce"        | 139.905443100
  chlorine        | "Cl"        | 34.968852682
  cobalt          | "Co"        | 58.933194290
  chromium        | "Cr"        | 51.940506230
  cesium          | "Cs"        | 132.905451961
  copper          | "Cu"        | 62.929597720
  deuterium       | "D"         | 2.014101778
  fluorine        | "F"         | 18.998403163
  iron            | "Fe"        | 55.934936330
  gallium         | "Ga"        | 68.925573500
  gadolinium      | "Gd"        | 157.924112300
  germanium       | "Ge"        | 73.921177761
  hydrogen        | "H"         | 1.007825032
  helium          | "He"        | 4.002603254
  mercury         | "Hg"        | 201.970643400
  iodine          | "I"         | 126.904471900
  indium          | "In"        | 114.903878776
  potassium       | "K"         | 38.963706486
  krypton         | "Kr"        | 83.911497728
  lanthanum       | "La"        | 138.906356300
  lithium         | "Li"        | 7.016003437
  magnesium       | "Mg"        | 23.985041697
  manganese       | "Mn"        | 54.938043910
  molybdenum      | "Mo"        | 97.905404820
  nitrogen        | "N"         | 14.003074004
  sodium          | "Na"        | 22.989769282
  niobium         | "Nb"        | 92.906373000
  neon            | "Ne"        | 19.992440176
  nickel          | "Ni"        | 57.935342410
  oxygen          | "O"         | 15.994914620
  phosphorus      | "P"         | 30.973761998
  lead            | "Pb"        | 207.976652500
  palladium       | "Pd"        | 105.903480400
  platinum        | "Pt"        | 194.964791700
  rubidium        | "Rb"        | 84.911789738
  rhodium         | "Rh"        | 102.905498000
  ruthenium       | "Ru"        | 101.904344100
  sulfur          | "S"         | 31.972071174
  antimony        | "Sb"        | 120.903812000
  scandium        | "Sc"        | 44.955908280
  selenium        | "Se"        | 79.916521800
  silicon         | "Si"        | 27.976926535
  tin             | "Sn"        | 119.902201630
  strontium       | "Sr"        | 87.905612500
  tellurium       | "Te"        | 129.906222748
  titanium        | "Ti"        | 47.947941980
  thallium        | "Tl"        | 204.974427800
  uranium         | "U"         | 238.050788400
  vanadium        | "V"         | 50.943957040
  tungsten        | "W"         | 183.950930920
  xenon           | "Xe"        | 131.904155086
  yttrium         | "Y"         | 88.905840300
  zinc            | "Zn"        | 63.929142010
  zirconium       | "Zr"        | 89.904697700
}

pub fn Element.from_symbol(symbol: [u8]) -> Element? {
  claim if result is some(found) { found.symbol.bytes == symbol }
  claim every element: Element {
    if element.symbol.bytes == symbol { result is not none }
  }

  Element.all.first_where(element => element.symbol.bytes == symbol)
}

pub proof fn symbols_differ(a: Element, b: Element) {
  claim if a.symbol.bytes == b.symbol.bytes { a == b }
}

pub proof fn symbol_shape(element: Element) {
  spec symbol = element.symbol.bytes
  claim 1 <= symbol.size <= 2 and 'A' <= symbol[0] <= 'Z'
  claim if symbol.size == 2 { 'a' <= symbol[1] <= 'z' }
}

test "the symbols are in order" {
  expect Element.all.map(element => element.symbol).is_sorted()
}

// A slip in a mass's first decimals would put it off this curve.
test "each mass is near a whole number, as nuclear binding requires" {
  element = each(Element.all)
  nucleons = element.mass.to_int(:half_even)
  excess = element.mass - Mass(nucleons)
  expect if nucleons < 16 { 0 <= excess < 0.017 } else { -0.1 < excess < 0.051 }
}
