// Checks the masses against a second table, which is in the units of nuclear physics. Don't work
// out its numbers from elements.stet, since a slip there would then be in both.

const kev_per_dalton = 931_494.1024

// The mass excess is how much heavier the isotope is than one dalton for each nucleon.
table Isotope | symbol: Str | nucleons: Int | excess_kev: F64 {
  h_1         | "H"         | 1             | 7288.971
  d_2         | "D"         | 2             | 13135.722
  he_4        | "He"        | 4             | 2424.916
  li_7        | "Li"        | 7             | 14907.105
  be_9        | "Be"        | 9             | 11348.45
  b_11        | "B"         | 11            | 8667.707
  c_12        | "C"         | 12            | 0.0
  n_14        | "N"         | 14            | 2863.417
  o_16        | "O"         | 16            | -4737.002
  f_19        | "F"         | 19            | -1487.445
  ne_20       | "Ne"        | 20            | -7041.932
  na_23       | "Na"        | 23            | -9529.853
  mg_24       | "Mg"        | 24            | -13933.578
  al_27       | "Al"        | 27            | -17196.86
  si_28       | "Si"        | 28            | -21492.797
  p_31        | "P"         | 31            | -24440.544
  s_32        | "S"         | 32            | -26015.537
  cl_35       | "Cl"        | 35            | -29013.53
  ar_40       | "Ar"        | 40            | -35039.9
  k_39        | "K"         | 39            | -33807.195
  ca_40       | "Ca"        | 40            | -34846.402
  sc_45       | "Sc"        | 45            | -41072.3
  ti_48       | "Ti"        | 48            | -48492.95
  v_51        | "V"         | 51            | -52203.1
  cr_52       | "Cr"        | 52            | -55419.5
  mn_55       | "Mn"        | 55            | -57712.5
  fe_56       | "Fe"        | 56            | -60607.2
  co_59       | "Co"        | 59            | -62229.8
  ni_58       | "Ni"        | 58            | -60228.9
  cu_63       | "Cu"        | 63            | -65579.9
  zn_64       | "Zn"        | 64            | -66004.0
  ga_69       | "Ga"        | 69            | -69327.8
  ge_74       | "Ge"        | 74            | -73422.45
  as_75       | "As"        | 75            | -73034.2
  se_80       | "Se"        | 80            | -77759.5
  br_79       | "Br"        | 79            | -76068.1
  kr_84       | "Kr"        | 84            | -82439.34
  rb_85       | "Rb"        | 85            | -82167.34
  sr_88       | "Sr"        | 88            | -87921.63
  y_89        | "Y"         | 89            | -87711.2
  zr_90       | "Zr"        | 90            | -88772.5
  nb_93       | "Nb"        | 93            | -87212.8
  mo_98       | "Mo"        | 98            | -88116.0
  ru_102      | "Ru"        | 102           | -89106.4
  rh_103      | "Rh"        | 103           | -88031.7
  pd_106      | "Pd"        | 106           | -89907.5
  ag_107      | "Ag"        | 107           | -88406.7
  cd_114      | "Cd"        | 114           | -90014.9
  in_115      | "In"        | 115           | -89536.36
  sn_120      | "Sn"        | 120           | -91097.7
  sb_121      | "Sb"        | 121           | -89599.2
  te_130      | "Te"        | 130           | -87352.96
  i_127       | "I"         | 127           | -88983.0
  xe_132      | "Xe"        | 132           | -89278.97
  cs_133      | "Cs"        | 133           | -88070.94
  ba_138      | "Ba"        | 138           | -88261.8
  la_139      | "La"        | 139           | -87222.4
  ce_140      | "Ce"        | 140           | -88074.2
  gd_158      | "Gd"        | 158           | -70690.0
  w_184       | "W"         | 184           | -45705.5
  pt_195      | "Pt"        | 195           | -32793.9
  au_197      | "Au"        | 197           | -31139.8
  hg_202      | "Hg"        | 202           | -27345.3
  tl_205      | "Tl"        | 205           | -23820.8
  pb_208      | "Pb"        | 208           | -21748.5
  bi_209      | "Bi"        | 209           | -18258.6
  u_238       | "U"         | 238           | 47307.7
}

test "each element has one isotope to be checked against" {
  expect Isotope.all.map(isotope => isotope.symbol).sorted()
    == Element.all.map(element => element.symbol)
}

// Editions of the published masses differ by nearly this much, for some heavy metals.
test "each mass is within 0.05 ppm of what its isotope's mass excess gives" {
  isotope = each(Isotope.all)
  element = Element.from_symbol(isotope.symbol) else panic("it should be in the table")
  mass = F64(isotope.nucleons) + isotope.excess_kev / kev_per_dalton
  expect (F64(element.mass) - mass).abs() <= 0.05e-6 * mass
}

test "an electron weighs 510.99895 keV" {
  expect Mass.from_float(510.99895 / kev_per_dalton, :half_even) == electron_mass
}
